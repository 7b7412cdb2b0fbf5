// The example's texts are from the Book of Common Prayer (1662) and the King James Bible.

@text Glory be
Glory be to the Father, and to the Son, and to the Holy Ghost;
> As it was in the beginning, is now, and ever shall be, world without end. Amen.

@text The Lord's Prayer
Let us pray.
> Our Father, which art in heaven,
> Hallowed be thy Name.
> Thy kingdom come.
> Thy will be done, in earth as it is in heaven.
> Give us this day our daily bread.
> And forgive us our trespasses,
> As we forgive them that trespass against us.
> And lead us not into temptation,
> But deliver us from evil. Amen.

@text Litany
@refrain Hear us
  That it may please thee to give to all nations unity, peace, and concord,

  That it may please thee to succour, help, and comfort all that are in danger, necessity, and tribulation,

  That it may please thee to have mercy upon all men,
@end

@text Hear us
> We beseech thee to hear us, good Lord.

@text Psalm 100
# Psalm 100
@refrain Antiphon for {season} | Antiphon
  O be joyful in the Lord, all ye lands: serve the Lord with gladness, and come before his presence with a song.

  Be ye sure that the Lord he is God: it is he that hath made us, and not we ourselves; we are his people, and the sheep of his pasture.

  O go your way into his gates with thanksgiving, and into his courts with praise: be thankful unto him, and speak good of his Name.

  For the Lord is gracious, his mercy is everlasting: and his truth endureth from generation to generation.
@end

@use Glory be

@text Psalm 130
# From Psalm 130
@refrain Antiphon for {season} | Antiphon
  Out of the deep have I called unto thee, O Lord: Lord, hear my voice.

  O let thine ears consider well: the voice of my complaint.

  I look for the Lord; my soul doth wait for him: in his word is my trust.
@end

@use Glory be
