# Morning Prayer
@show {long date}
@show {day} | {season}

! The leader reads the plain type. We all say the words in bold.

@use Sentence for {day} | Sentence for {season} | Sentence

O Lord, open thou our lips.
> And our mouth shall shew forth thy praise.
O God, make speed to save us.
> O Lord, make haste to help us.

@use Glory be

@if season is not Lent
  Praise ye the Lord.
  > The Lord’s Name be praised.
@end

@if season is Lent
  @use Psalm 130
@else
  @use Psalm 100
@end

# The Prayers
@use The Lord's Prayer
@use Litany

# The Collect
@use Collect for {day} | Collect for {kind} | Collect for {season} | Collect for Grace

@optional Notices for {date}

# The Grace
The grace of our Lord Jesus Christ, and the love of God, and the fellowship of the Holy Ghost, be with us all evermore.
> Amen.
