// How the command keeps a verse on one page with its refrain.
import server/scenarios { run_command }
import /src/fixtures { Church }
import /src/main { previewed, with_church }

test "a hymn's title ends the page before, if it doesn't fit with the verse and refrain"
    with scenarios {
  church = Church {
    order: """
      The Lord be with you.
      > And with thy spirit.
      # We Plough the Fields
      @refrain All good gifts
      > We plough the fields, and scatter
      > The good seed on the land,
      > But it is fed and watered
      > By God's almighty hand;
      > He sends the snow in winter,
      > The warmth to swell the grain,
      > The breezes and the sunshine,
      > And soft refreshing rain.
      @end
      """,
    texts: """
      @text All good gifts
      All good gifts around us
      Are sent from heaven above;
      Then thank the Lord, O thank the Lord,
      For all his love.
      """,
  }

  with_church(church, () => {
    expect run_command("c morning 2027-01-10 --size 30")
      == previewed(
        pages: """
          ---------- page 1 of 2 ----------
            The Lord be with you.
          > And with thy spirit.

          # We Plough the Fields
          ---------- page 2 of 2 ----------
          > We plough the fields, and scatter
          > The good seed on the land,
          > But it is fed and watered
          > By God's almighty hand;
          > He sends the snow in winter,
          > The warmth to swell the grain,
          > The breezes and the sunshine,
          > And soft refreshing rain.

          > All good gifts around us
          > Are sent from heaven above;
          > Then thank the Lord, O thank the
          >   Lord,
          > For all his love.
          """,
        reasons: """
          orders/morning.txt:4: @refrain All good gifts
            Used "All good gifts", from texts/a.txt:1.

          orders/morning.txt:4: @refrain All good gifts
            The refrain is written out after 1 verse.
          """,
      )
  })
}

test "an instruction that fits goes with the verse and refrain" with scenarios {
  church = Church {
    order: """
      # The Hymn
      ! All sing.
      @refrain Alleluia
      > The strife is o'er,
      > The battle done,
      > The victory won.
      @end
      """,
    texts: "@text Alleluia\nAlleluia,\nAlleluia!\n",
  }

  with_church(church, () => {
    expect run_command("c morning 2027-01-10 --size 48")
      == previewed(
        pages: """
          ---------- page 1 of 2 ----------
          # The Hymn
          ---------- page 2 of 2 ----------
          ! All sing.

          > The strife is o'er,
          > The battle done,
          > The victory won.

          > Alleluia,
          > Alleluia!
          """,
        reasons: """
          orders/morning.txt:3: @refrain Alleluia
            Used "Alleluia", from texts/a.txt:1.

          orders/morning.txt:3: @refrain Alleluia
            The refrain is written out after 1 verse.
          """,
      )
  })
}

test "a verse stays with its spoken prompt, if the refrain doesn't fit too" with scenarios {
  church = Church {
    order: """
      Christ is risen.
      Let us sing.
      @refrain Alleluia
      > The strife is o'er,
      > The battle done,
      > The victory won.
      @end
      """,
    texts: "@text Alleluia\nAlleluia,\nAlleluia,\nAlleluia!\n",
  }

  with_church(church, () => {
    expect run_command("c morning 2027-01-10 --size 48")
      == previewed(
        pages: """
          ---------- page 1 of 2 ----------
            Christ is risen.
            Let us sing.
          > The strife is o'er,
          > The battle done,
          > The victory won.

          > Alleluia,
          > Alleluia,
          ---------- page 2 of 2 ----------
          > Alleluia!
          """,
        reasons: """
          orders/morning.txt:3: @refrain Alleluia
            Used "Alleluia", from texts/a.txt:1.

          orders/morning.txt:3: @refrain Alleluia
            The refrain is written out after 1 verse.
          """,
      )
  })
}
