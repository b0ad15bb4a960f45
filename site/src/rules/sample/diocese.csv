Name,Date,Rank,Color,Rule
The Baptism of the Lord,Sunday on or after 7 January,Feast of the Lord,White,later
The Ascension,Easter + 39,Privileged day,White,
"Mary, Mother of the Church",Easter + 50,Memorial,White,
Corpus Christi,Easter + 63,Solemnity,White,
The Sacred Heart,Easter + 68,Solemnity,White,
The Immaculate Heart of Mary,Easter + 69,Memorial,White,
"Mary, Mother of God",1 January,Solemnity,White,
Sts Basil and Gregory Nazianzen,2 January,Memorial,White,
The Epiphany,6 January,Privileged day,White,
St Hilary,13 January,Optional memorial,White,
"St Anthony, Abbot",17 January,Memorial,White,
St Fabian,20 January,Optional memorial,Red,
St Sebastian,20 January,Optional memorial,Red,
St Agnes,21 January,Memorial,Red,
St Francis de Sales,24 January,Memorial,White,
The Conversion of St Paul,25 January,Feast,White,
Sts Timothy and Titus,26 January,Memorial,White,
St Thomas Aquinas,28 January,Memorial,White,
St John Bosco,31 January,Memorial,White,
The Presentation of the Lord,2 February,Feast of the Lord,White,
St Blaise,3 February,Optional memorial,Red,
St Ansgar,3 February,Optional memorial,White,
St Agatha,5 February,Memorial,Red,
St Paul Miki and Companions,6 February,Memorial,Red,
St Scholastica,10 February,Memorial,White,
Our Lady of Lourdes,11 February,Optional memorial,White,
Sts Cyril and Methodius,14 February,Memorial,White,
The Chair of St Peter,22 February,Feast,White,
St Polycarp,23 February,Memorial,Red,
Sts Perpetua and Felicity,7 March,Memorial,Red,
St Patrick,17 March,Optional memorial,White,
St Joseph,19 March,Solemnity,White,nearest
The Annunciation,25 March,Solemnity,White,
St John Baptist de la Salle,7 April,Memorial,White,
St Stanislaus,11 April,Memorial,Red,
St George,23 April,Optional memorial,Red,
"St Mark, Evangelist",25 April,Feast,Red,
St Catherine of Siena,29 April,Memorial,White,
St Joseph the Worker,1 May,Optional memorial,White,
St Athanasius,2 May,Memorial,White,
Sts Philip and James,3 May,Feast,Red,
Our Lady of Fatima,13 May,Optional memorial,White,
St Matthias,14 May,Feast,Red,
St Bede,25 May,Local memorial,White,
St Philip Neri,26 May,Memorial,White,
The Visitation,31 May,Feast,White,
St Justin,1 June,Memorial,Red,
St Charles Lwanga and Companions,3 June,Memorial,Red,
St Boniface,5 June,Memorial,Red,
St Barnabas,11 June,Memorial,Red,
St Anthony of Padua,13 June,Memorial,White,
St Aloysius Gonzaga,21 June,Memorial,White,
Sts John Fisher and Thomas More,22 June,Optional memorial,Red,
The Nativity of St John the Baptist,24 June,Solemnity,White,
St Irenaeus,28 June,Memorial,Red,
Sts Peter and Paul,29 June,Solemnity,Red,
"St Thomas, Apostle",3 July,Feast,Red,
St Benedict,11 July,Memorial,White,
St Bonaventure,15 July,Memorial,White,
Our Lady of Mount Carmel,16 July,Optional memorial,White,
St Mary Magdalene,22 July,Feast,White,
"St James, Apostle",25 July,Feast,Red,
Sts Joachim and Anne,26 July,Memorial,White,
"Sts Martha, Mary and Lazarus",29 July,Memorial,White,
St Ignatius of Loyola,31 July,Memorial,White,
St Alphonsus Liguori,1 August,Memorial,White,
St John Vianney,4 August,Memorial,White,
The Transfiguration,6 August,Feast of the Lord,White,
St Dominic,8 August,Memorial,White,
St Lawrence,10 August,Feast,Red,
St Clare,11 August,Memorial,White,
St Maximilian Kolbe,14 August,Memorial,Red,
The Assumption,15 August,Solemnity,White,
St Bernard,20 August,Memorial,White,
St Pius X,21 August,Memorial,White,
The Queenship of Mary,22 August,Memorial,White,
St Bartholomew,24 August,Feast,Red,
St Monica,27 August,Memorial,White,
St Augustine,28 August,Memorial,White,
The Passion of St John the Baptist,29 August,Memorial,Red,
St Aidan,31 August,Local memorial,White,
St Gregory the Great,3 September,Memorial,White,
"St Cuthbert, Patron of the Diocese",4 September,Local feast,White,
The Nativity of Mary,8 September,Feast,White,
St John Chrysostom,13 September,Memorial,White,
The Exaltation of the Holy Cross,14 September,Feast of the Lord,Red,
Our Lady of Sorrows,15 September,Memorial,White,
Sts Cornelius and Cyprian,16 September,Memorial,Red,
St Andrew Kim and Companions,20 September,Memorial,Red,
St Matthew,21 September,Feast,Red,
St Pius of Pietrelcina,23 September,Memorial,White,
St Vincent de Paul,27 September,Memorial,White,
"Sts Michael, Gabriel and Raphael",29 September,Feast,White,
St Jerome,30 September,Memorial,White,
St Thérèse of Lisieux,1 October,Memorial,White,
The Guardian Angels,2 October,Memorial,White,
St Francis of Assisi,4 October,Memorial,White,
Our Lady of the Rosary,7 October,Memorial,White,
St John Henry Newman,9 October,Optional memorial,White,
Dedication of the Cathedral,12 October,Local feast,White,
St Teresa of Ávila,15 October,Memorial,White,
St Ignatius of Antioch,17 October,Memorial,Red,
St Luke,18 October,Feast,Red,
St John Paul II,22 October,Optional memorial,White,
Sts Simon and Jude,28 October,Feast,Red,
All Saints,1 November,Solemnity,White,
All Souls,2 November,Solemnity,Violet,omit
St Charles Borromeo,4 November,Memorial,White,
Dedication of the Lateran Basilica,9 November,Feast of the Lord,White,
St Leo the Great,10 November,Memorial,White,
St Martin of Tours,11 November,Memorial,White,
St Josaphat,12 November,Memorial,Red,
St Elizabeth of Hungary,17 November,Memorial,White,
The Presentation of Mary,21 November,Memorial,White,
St Cecilia,22 November,Memorial,Red,
St Andrew Dũng-Lạc and Companions,24 November,Memorial,Red,
"St Andrew, Apostle",30 November,Feast,Red,
St Francis Xavier,3 December,Memorial,White,
St Nicholas,6 December,Optional memorial,White,
St Ambrose,7 December,Memorial,White,
The Immaculate Conception,8 December,Solemnity,White,
St Lucy,13 December,Memorial,Red,
St John of the Cross,14 December,Memorial,White,
St Stephen,26 December,Feast,Red,
"St John, Apostle",27 December,Feast,White,
The Holy Innocents,28 December,Feast,Red,
