// The highest rank comes first. Days under one heading are equal.
[Principal days]
Christmas Day
Easter Day
Pentecost
Ash Wednesday
Maundy Thursday
Good Friday

[Privileged Sundays]
Sunday in Advent
Sunday in Lent

[Holy days]
The Annunciation
Saint Simon and Saint Jude
Saint Andrew
Dedication Festival
