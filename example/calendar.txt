// Where seasons overlap, their texts are tried in this order.
[Seasons]
Advent: 4th Sunday before December 25 to December 24
Christmastide: December 25 to January 5
Holy Week: Sunday before Easter to 1 day before Easter
Lent: 46 days before Easter to 1 day before Easter
Eastertide: Easter to 7 weeks after Easter

// Every other heading is a kind of day.
[Feasts]
Christmas Day: December 25
Easter Day: Easter
Pentecost: 7 weeks after Easter
The Annunciation: March 25

[Fasts]
Ash Wednesday: 46 days before Easter
Maundy Thursday: 3 days before Easter
Good Friday: Friday before Easter

[Sundays]
Sunday in Advent: every Sunday from November 27 to December 24
Sunday in Lent: every Sunday from 46 days before Easter to 1 day before Easter

[Apostles]
Saint Simon and Saint Jude: October 28
Saint Andrew: November 30

[Parish days]
Dedication Festival: last Thursday in October
