{"parish":"St Mark's, Thornbeck","diocese":"Diocese of Aldermouth","ranks":[{"id":0,"name":"Paschal Triduum","rule":"omit","landing":"closed","reach":21},{"id":1,"name":"Privileged day","rule":"omit","landing":"closed","reach":21},{"id":2,"name":"Solemnity","rule":"later","landing":"closed","reach":21},{"id":3,"name":"Local solemnity","rule":"later","landing":"closed","reach":21},{"id":4,"name":"Feast of the Lord","rule":"omit","landing":"closed","reach":21},{"id":5,"name":"Sunday","rule":"omit","landing":"by_hand","reach":21},{"id":6,"name":"Feast","rule":"omit","landing":"closed","reach":21},{"id":7,"name":"Local feast","rule":"omit","landing":"closed","reach":21},{"id":8,"name":"Privileged weekday","rule":"omit","landing":"open","reach":21},{"id":9,"name":"Memorial","rule":"omit","landing":"open","reach":21},{"id":10,"name":"Local memorial","rule":"omit","landing":"open","reach":21},{"id":11,"name":"Optional memorial","rule":"optional","landing":"open","reach":21},{"id":12,"name":"Weekday","rule":"omit","landing":"open","reach":21}],"observances":[[13,{"name":"The Baptism of the Lord","calendar":"diocese","when":{"on_or_after":["sunday",{"month":1,"day":7}]},"rank_id":4,"color":"white","own_rule":"later"}],[14,{"name":"The Ascension","calendar":"diocese","when":{"from_easter":39},"rank_id":1,"color":"white"}],[15,{"name":"Mary, Mother of the Church","calendar":"diocese","when":{"from_easter":50},"rank_id":9,"color":"white"}],[16,{"name":"Corpus Christi","calendar":"diocese","when":{"from_easter":63},"rank_id":2,"color":"white"}],[17,{"name":"The Sacred Heart","calendar":"diocese","when":{"from_easter":68},"rank_id":2,"color":"white"}],[18,{"name":"The Immaculate Heart of Mary","calendar":"diocese","when":{"from_easter":69},"rank_id":9,"color":"white"}],[19,{"name":"Mary, Mother of God","calendar":"diocese","when":{"fixed":{"month":1,"day":1}},"rank_id":2,"color":"white"}],[20,{"name":"Sts Basil and Gregory Nazianzen","calendar":"diocese","when":{"fixed":{"month":1,"day":2}},"rank_id":9,"color":"white"}],[21,{"name":"The Epiphany","calendar":"diocese","when":{"fixed":{"month":1,"day":6}},"rank_id":1,"color":"white"}],[22,{"name":"St Hilary","calendar":"diocese","when":{"fixed":{"month":1,"day":13}},"rank_id":11,"color":"white"}],[23,{"name":"St Anthony, Abbot","calendar":"diocese","when":{"fixed":{"month":1,"day":17}},"rank_id":9,"color":"white"}],[24,{"name":"St Fabian","calendar":"diocese","when":{"fixed":{"month":1,"day":20}},"rank_id":11,"color":"red"}],[25,{"name":"St Sebastian","calendar":"diocese","when":{"fixed":{"month":1,"day":20}},"rank_id":11,"color":"red"}],[26,{"name":"St Agnes","calendar":"diocese","when":{"fixed":{"month":1,"day":21}},"rank_id":9,"color":"red"}],[27,{"name":"St Francis de Sales","calendar":"diocese","when":{"fixed":{"month":1,"day":24}},"rank_id":9,"color":"white"}],[28,{"name":"The Conversion of St Paul","calendar":"diocese","when":{"fixed":{"month":1,"day":25}},"rank_id":6,"color":"white"}],[29,{"name":"Sts Timothy and Titus","calendar":"diocese","when":{"fixed":{"month":1,"day":26}},"rank_id":9,"color":"white"}],[30,{"name":"St Thomas Aquinas","calendar":"diocese","when":{"fixed":{"month":1,"day":28}},"rank_id":9,"color":"white"}],[31,{"name":"St John Bosco","calendar":"diocese","when":{"fixed":{"month":1,"day":31}},"rank_id":9,"color":"white"}],[32,{"name":"The Presentation of the Lord","calendar":"diocese","when":{"fixed":{"month":2,"day":2}},"rank_id":4,"color":"white"}],[33,{"name":"St Blaise","calendar":"diocese","when":{"fixed":{"month":2,"day":3}},"rank_id":11,"color":"red"}],[34,{"name":"St Ansgar","calendar":"diocese","when":{"fixed":{"month":2,"day":3}},"rank_id":11,"color":"white"}],[35,{"name":"St Agatha","calendar":"diocese","when":{"fixed":{"month":2,"day":5}},"rank_id":9,"color":"red"}],[36,{"name":"St Paul Miki and Companions","calendar":"diocese","when":{"fixed":{"month":2,"day":6}},"rank_id":9,"color":"red"}],[37,{"name":"St Scholastica","calendar":"diocese","when":{"fixed":{"month":2,"day":10}},"rank_id":9,"color":"white"}],[38,{"name":"Our Lady of Lourdes","calendar":"diocese","when":{"fixed":{"month":2,"day":11}},"rank_id":11,"color":"white"}],[39,{"name":"Sts Cyril and Methodius","calendar":"diocese","when":{"fixed":{"month":2,"day":14}},"rank_id":9,"color":"white"}],[40,{"name":"The Chair of St Peter","calendar":"diocese","when":{"fixed":{"month":2,"day":22}},"rank_id":6,"color":"white"}],[41,{"name":"St Polycarp","calendar":"diocese","when":{"fixed":{"month":2,"day":23}},"rank_id":9,"color":"red"}],[42,{"name":"Sts Perpetua and Felicity","calendar":"diocese","when":{"fixed":{"month":3,"day":7}},"rank_id":9,"color":"red"}],[43,{"name":"St Patrick","calendar":"diocese","when":{"fixed":{"month":3,"day":17}},"rank_id":11,"color":"white"}],[44,{"name":"St Joseph","calendar":"diocese","when":{"fixed":{"month":3,"day":19}},"rank_id":2,"color":"white","own_rule":"nearest"}],[45,{"name":"The Annunciation","calendar":"diocese","when":{"fixed":{"month":3,"day":25}},"rank_id":2,"color":"white"}],[46,{"name":"St John Baptist de la Salle","calendar":"diocese","when":{"fixed":{"month":4,"day":7}},"rank_id":9,"color":"white"}],[47,{"name":"St Stanislaus","calendar":"diocese","when":{"fixed":{"month":4,"day":11}},"rank_id":9,"color":"red"}],[48,{"name":"St George","calendar":"diocese","when":{"fixed":{"month":4,"day":23}},"rank_id":11,"color":"red"}],[49,{"name":"St Mark, Evangelist","calendar":"diocese","when":{"fixed":{"month":4,"day":25}},"rank_id":6,"color":"red"}],[50,{"name":"St Catherine of Siena","calendar":"diocese","when":{"fixed":{"month":4,"day":29}},"rank_id":9,"color":"white"}],[51,{"name":"St Joseph the Worker","calendar":"diocese","when":{"fixed":{"month":5,"day":1}},"rank_id":11,"color":"white"}],[52,{"name":"St Athanasius","calendar":"diocese","when":{"fixed":{"month":5,"day":2}},"rank_id":9,"color":"white"}],[53,{"name":"Sts Philip and James","calendar":"diocese","when":{"fixed":{"month":5,"day":3}},"rank_id":6,"color":"red"}],[54,{"name":"Our Lady of Fatima","calendar":"diocese","when":{"fixed":{"month":5,"day":13}},"rank_id":11,"color":"white"}],[55,{"name":"St Matthias","calendar":"diocese","when":{"fixed":{"month":5,"day":14}},"rank_id":6,"color":"red"}],[56,{"name":"St Bede","calendar":"diocese","when":{"fixed":{"month":5,"day":25}},"rank_id":10,"color":"white"}],[57,{"name":"St Philip Neri","calendar":"diocese","when":{"fixed":{"month":5,"day":26}},"rank_id":9,"color":"white"}],[58,{"name":"The Visitation","calendar":"diocese","when":{"fixed":{"month":5,"day":31}},"rank_id":6,"color":"white"}],[59,{"name":"St Justin","calendar":"diocese","when":{"fixed":{"month":6,"day":1}},"rank_id":9,"color":"red"}],[60,{"name":"St Charles Lwanga and Companions","calendar":"diocese","when":{"fixed":{"month":6,"day":3}},"rank_id":9,"color":"red"}],[61,{"name":"St Boniface","calendar":"diocese","when":{"fixed":{"month":6,"day":5}},"rank_id":9,"color":"red"}],[62,{"name":"St Barnabas","calendar":"diocese","when":{"fixed":{"month":6,"day":11}},"rank_id":9,"color":"red"}],[63,{"name":"St Anthony of Padua","calendar":"diocese","when":{"fixed":{"month":6,"day":13}},"rank_id":9,"color":"white"}],[64,{"name":"St Aloysius Gonzaga","calendar":"diocese","when":{"fixed":{"month":6,"day":21}},"rank_id":9,"color":"white"}],[65,{"name":"Sts John Fisher and Thomas More","calendar":"diocese","when":{"fixed":{"month":6,"day":22}},"rank_id":11,"color":"red"}],[66,{"name":"The Nativity of St John the Baptist","calendar":"diocese","when":{"fixed":{"month":6,"day":24}},"rank_id":2,"color":"white"}],[67,{"name":"St Irenaeus","calendar":"diocese","when":{"fixed":{"month":6,"day":28}},"rank_id":9,"color":"red"}],[68,{"name":"Sts Peter and Paul","calendar":"diocese","when":{"fixed":{"month":6,"day":29}},"rank_id":2,"color":"red"}],[69,{"name":"St Thomas, Apostle","calendar":"diocese","when":{"fixed":{"month":7,"day":3}},"rank_id":6,"color":"red"}],[70,{"name":"St Benedict","calendar":"diocese","when":{"fixed":{"month":7,"day":11}},"rank_id":9,"color":"white"}],[71,{"name":"St Bonaventure","calendar":"diocese","when":{"fixed":{"month":7,"day":15}},"rank_id":9,"color":"white"}],[72,{"name":"Our Lady of Mount Carmel","calendar":"diocese","when":{"fixed":{"month":7,"day":16}},"rank_id":11,"color":"white"}],[73,{"name":"St Mary Magdalene","calendar":"diocese","when":{"fixed":{"month":7,"day":22}},"rank_id":6,"color":"white"}],[74,{"name":"St James, Apostle","calendar":"diocese","when":{"fixed":{"month":7,"day":25}},"rank_id":6,"color":"red"}],[75,{"name":"Sts Joachim and Anne","calendar":"diocese","when":{"fixed":{"month":7,"day":26}},"rank_id":9,"color":"white"}],[76,{"name":"Sts Martha, Mary and Lazarus","calendar":"diocese","when":{"fixed":{"month":7,"day":29}},"rank_id":9,"color":"white"}],[77,{"name":"St Ignatius of Loyola","calendar":"diocese","when":{"fixed":{"month":7,"day":31}},"rank_id":9,"color":"white"}],[78,{"name":"St Alphonsus Liguori","calendar":"diocese","when":{"fixed":{"month":8,"day":1}},"rank_id":9,"color":"white"}],[79,{"name":"St John Vianney","calendar":"diocese","when":{"fixed":{"month":8,"day":4}},"rank_id":9,"color":"white"}],[80,{"name":"The Transfiguration","calendar":"diocese","when":{"fixed":{"month":8,"day":6}},"rank_id":4,"color":"white"}],[81,{"name":"St Dominic","calendar":"diocese","when":{"fixed":{"month":8,"day":8}},"rank_id":9,"color":"white"}],[82,{"name":"St Lawrence","calendar":"diocese","when":{"fixed":{"month":8,"day":10}},"rank_id":6,"color":"red"}],[83,{"name":"St Clare","calendar":"diocese","when":{"fixed":{"month":8,"day":11}},"rank_id":9,"color":"white"}],[84,{"name":"St Maximilian Kolbe","calendar":"diocese","when":{"fixed":{"month":8,"day":14}},"rank_id":9,"color":"red"}],[85,{"name":"The Assumption","calendar":"diocese","when":{"fixed":{"month":8,"day":15}},"rank_id":2,"color":"white"}],[86,{"name":"St Bernard","calendar":"diocese","when":{"fixed":{"month":8,"day":20}},"rank_id":9,"color":"white"}],[87,{"name":"St Pius X","calendar":"diocese","when":{"fixed":{"month":8,"day":21}},"rank_id":9,"color":"white"}],[88,{"name":"The Queenship of Mary","calendar":"diocese","when":{"fixed":{"month":8,"day":22}},"rank_id":9,"color":"white"}],[89,{"name":"St Bartholomew","calendar":"diocese","when":{"fixed":{"month":8,"day":24}},"rank_id":6,"color":"red"}],[90,{"name":"St Monica","calendar":"diocese","when":{"fixed":{"month":8,"day":27}},"rank_id":9,"color":"white"}],[91,{"name":"St Augustine","calendar":"diocese","when":{"fixed":{"month":8,"day":28}},"rank_id":9,"color":"white"}],[92,{"name":"The Passion of St John the Baptist","calendar":"diocese","when":{"fixed":{"month":8,"day":29}},"rank_id":9,"color":"red"}],[93,{"name":"St Aidan","calendar":"diocese","when":{"fixed":{"month":8,"day":31}},"rank_id":10,"color":"white"}],[94,{"name":"St Gregory the Great","calendar":"diocese","when":{"fixed":{"month":9,"day":3}},"rank_id":9,"color":"white"}],[95,{"name":"St Cuthbert, Patron of the Diocese","calendar":"diocese","when":{"fixed":{"month":9,"day":4}},"rank_id":7,"color":"white"}],[96,{"name":"The Nativity of Mary","calendar":"diocese","when":{"fixed":{"month":9,"day":8}},"rank_id":6,"color":"white"}],[97,{"name":"St John Chrysostom","calendar":"diocese","when":{"fixed":{"month":9,"day":13}},"rank_id":9,"color":"white"}],[98,{"name":"The Exaltation of the Holy Cross","calendar":"diocese","when":{"fixed":{"month":9,"day":14}},"rank_id":4,"color":"red"}],[99,{"name":"Our Lady of Sorrows","calendar":"diocese","when":{"fixed":{"month":9,"day":15}},"rank_id":9,"color":"white"}],[100,{"name":"Sts Cornelius and Cyprian","calendar":"diocese","when":{"fixed":{"month":9,"day":16}},"rank_id":9,"color":"red"}],[101,{"name":"St Andrew Kim and Companions","calendar":"diocese","when":{"fixed":{"month":9,"day":20}},"rank_id":9,"color":"red"}],[102,{"name":"St Matthew","calendar":"diocese","when":{"fixed":{"month":9,"day":21}},"rank_id":6,"color":"red"}],[103,{"name":"St Pius of Pietrelcina","calendar":"diocese","when":{"fixed":{"month":9,"day":23}},"rank_id":9,"color":"white"}],[104,{"name":"St Vincent de Paul","calendar":"diocese","when":{"fixed":{"month":9,"day":27}},"rank_id":9,"color":"white"}],[105,{"name":"Sts Michael, Gabriel and Raphael","calendar":"diocese","when":{"fixed":{"month":9,"day":29}},"rank_id":6,"color":"white"}],[106,{"name":"St Jerome","calendar":"diocese","when":{"fixed":{"month":9,"day":30}},"rank_id":9,"color":"white"}],[107,{"name":"St Thérèse of Lisieux","calendar":"diocese","when":{"fixed":{"month":10,"day":1}},"rank_id":9,"color":"white"}],[108,{"name":"The Guardian Angels","calendar":"diocese","when":{"fixed":{"month":10,"day":2}},"rank_id":9,"color":"white"}],[109,{"name":"St Francis of Assisi","calendar":"diocese","when":{"fixed":{"month":10,"day":4}},"rank_id":9,"color":"white"}],[110,{"name":"Our Lady of the Rosary","calendar":"diocese","when":{"fixed":{"month":10,"day":7}},"rank_id":9,"color":"white"}],[111,{"name":"St John Henry Newman","calendar":"diocese","when":{"fixed":{"month":10,"day":9}},"rank_id":11,"color":"white"}],[112,{"name":"Dedication of the Cathedral","calendar":"diocese","when":{"fixed":{"month":10,"day":12}},"rank_id":7,"color":"white"}],[113,{"name":"St Teresa of Ávila","calendar":"diocese","when":{"fixed":{"month":10,"day":15}},"rank_id":9,"color":"white"}],[114,{"name":"St Ignatius of Antioch","calendar":"diocese","when":{"fixed":{"month":10,"day":17}},"rank_id":9,"color":"red"}],[115,{"name":"St Luke","calendar":"diocese","when":{"fixed":{"month":10,"day":18}},"rank_id":6,"color":"red"}],[116,{"name":"St John Paul II","calendar":"diocese","when":{"fixed":{"month":10,"day":22}},"rank_id":11,"color":"white"}],[117,{"name":"Sts Simon and Jude","calendar":"diocese","when":{"fixed":{"month":10,"day":28}},"rank_id":6,"color":"red"}],[118,{"name":"All Saints","calendar":"diocese","when":{"fixed":{"month":11,"day":1}},"rank_id":2,"color":"white"}],[119,{"name":"All Souls","calendar":"diocese","when":{"fixed":{"month":11,"day":2}},"rank_id":2,"color":"violet","own_rule":"omit"}],[120,{"name":"St Charles Borromeo","calendar":"diocese","when":{"fixed":{"month":11,"day":4}},"rank_id":9,"color":"white"}],[121,{"name":"Dedication of the Lateran Basilica","calendar":"diocese","when":{"fixed":{"month":11,"day":9}},"rank_id":4,"color":"white"}],[122,{"name":"St Leo the Great","calendar":"diocese","when":{"fixed":{"month":11,"day":10}},"rank_id":9,"color":"white"}],[123,{"name":"St Martin of Tours","calendar":"diocese","when":{"fixed":{"month":11,"day":11}},"rank_id":9,"color":"white"}],[124,{"name":"St Josaphat","calendar":"diocese","when":{"fixed":{"month":11,"day":12}},"rank_id":9,"color":"red"}],[125,{"name":"St Elizabeth of Hungary","calendar":"diocese","when":{"fixed":{"month":11,"day":17}},"rank_id":9,"color":"white"}],[126,{"name":"The Presentation of Mary","calendar":"diocese","when":{"fixed":{"month":11,"day":21}},"rank_id":9,"color":"white"}],[127,{"name":"St Cecilia","calendar":"diocese","when":{"fixed":{"month":11,"day":22}},"rank_id":9,"color":"red"}],[128,{"name":"St Andrew Dũng-Lạc and Companions","calendar":"diocese","when":{"fixed":{"month":11,"day":24}},"rank_id":9,"color":"red"}],[129,{"name":"St Andrew, Apostle","calendar":"diocese","when":{"fixed":{"month":11,"day":30}},"rank_id":6,"color":"red"}],[130,{"name":"St Francis Xavier","calendar":"diocese","when":{"fixed":{"month":12,"day":3}},"rank_id":9,"color":"white"}],[131,{"name":"St Nicholas","calendar":"diocese","when":{"fixed":{"month":12,"day":6}},"rank_id":11,"color":"white"}],[132,{"name":"St Ambrose","calendar":"diocese","when":{"fixed":{"month":12,"day":7}},"rank_id":9,"color":"white"}],[133,{"name":"The Immaculate Conception","calendar":"diocese","when":{"fixed":{"month":12,"day":8}},"rank_id":2,"color":"white"}],[134,{"name":"St Lucy","calendar":"diocese","when":{"fixed":{"month":12,"day":13}},"rank_id":9,"color":"red"}],[135,{"name":"St John of the Cross","calendar":"diocese","when":{"fixed":{"month":12,"day":14}},"rank_id":9,"color":"white"}],[136,{"name":"St Stephen","calendar":"diocese","when":{"fixed":{"month":12,"day":26}},"rank_id":6,"color":"red"}],[137,{"name":"St John, Apostle","calendar":"diocese","when":{"fixed":{"month":12,"day":27}},"rank_id":6,"color":"white"}],[138,{"name":"The Holy Innocents","calendar":"diocese","when":{"fixed":{"month":12,"day":28}},"rank_id":6,"color":"red"}],[139,{"name":"Mass for Christian Unity","calendar":"parish","when":{"fixed":{"month":1,"day":18}},"rank_id":11,"color":"white"}],[140,{"name":"Anniversary of the Church's Dedication","calendar":"parish","when":{"fixed":{"month":3,"day":30}},"rank_id":3,"color":"white"}],[141,{"name":"St Mark, Patron of the Parish","calendar":"parish","when":{"fixed":{"month":4,"day":25}},"rank_id":3,"color":"red"}],[142,{"name":"Rogation Procession","calendar":"parish","when":{"from_easter":36},"rank_id":11,"color":"violet"}],[143,{"name":"Our Lady of Walsingham","calendar":"parish","when":{"fixed":{"month":9,"day":24}},"rank_id":10,"color":"white"}],[144,{"name":"Harvest Thanksgiving","calendar":"parish","when":{"in_month":["first","sunday",10]},"rank_id":7,"color":"white"}],[145,{"name":"Mass for Departed Parishioners","calendar":"parish","when":{"in_month":["second","saturday",11]},"rank_id":10,"color":"violet"}],[146,{"name":"St Hilda, Patron of the School","calendar":"parish","when":{"fixed":{"month":11,"day":17}},"rank_id":10,"color":"white"}]],"decisions":[{"entry":{"observance":146},"date":"2027-11-17","ruling":{"overriding":{"by":"The pastor","reason":"School jubilee"}}}],"notes":[],"next_id":147}