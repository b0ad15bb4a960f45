Name,Date,Rank,Color,Rule
Mass for Christian Unity,18 January,Optional memorial,White,
Anniversary of the Church's Dedication,30 March,Local solemnity,White,
"St Mark, Patron of the Parish",25 April,Local solemnity,Red,
Rogation Procession,Easter + 36,Optional memorial,Violet,
Our Lady of Walsingham,24 September,Local memorial,White,
Harvest Thanksgiving,first Sunday of October,Local feast,White,
Mass for Departed Parishioners,second Saturday of November,Local memorial,Violet,
"St Hilda, Patron of the School",17 November,Local memorial,White,
