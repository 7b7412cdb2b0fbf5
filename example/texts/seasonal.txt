@text Sentence
The Lord is in his holy temple: let all the earth keep silence before him.

@text Sentence for Advent
Prepare ye the way of the Lord, make straight in the desert a highway for our God.

@text Sentence for Christmastide
Behold, I bring you good tidings of great joy, which shall be to all people.

@text Sentence for Holy Week
Is it nothing to you, all ye that pass by?

@text Sentence for Lent
Rend your heart, and not your garments, and turn unto the Lord your God.

@text Sentence for Easter Day
Christ our passover is sacrificed for us:
> Therefore let us keep the feast.

@text Antiphon
> O come, let us sing unto the Lord.

@text Antiphon for Lent
> With the Lord there is mercy.

@text Antiphon for Eastertide
> The Lord is risen indeed.

@text Collect for Grace
O Lord, our heavenly Father, Almighty and everlasting God, who hast safely brought us to the beginning of this day: Defend us in the same with thy mighty power; and grant that this day we fall into no sin, neither run into any kind of danger; but that all our doings may be ordered by thy governance, to do always that is righteous in thy sight; through Jesus Christ our Lord.
> Amen.

@text Collect for Lent
Almighty and everlasting God, who hatest nothing that thou hast made, and dost forgive the sins of all them that are penitent: Create and make in us new and contrite hearts, that we worthily lamenting our sins, and acknowledging our wretchedness, may obtain of thee, the God of all mercy, perfect remission and forgiveness; through Jesus Christ our Lord.
> Amen.

@text Collect for Apostles
O Almighty God, who hast built thy Church upon the foundation of the Apostles and Prophets, Jesus Christ himself being the head corner-stone: Grant us so to be joined together in unity of spirit by their doctrine, that we may be made an holy temple acceptable unto thee; through Jesus Christ our Lord.
> Amen.
