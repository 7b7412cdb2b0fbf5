// How the command prints the verses that a slot cites.
import server/scenarios { CommandResult, run_command }
import /src/fixtures { Church }
import /src/main { previewed, with_church }

test "a hymn's cited verses are printed with its title and its refrain" with scenarios {
  church = Church {
    order: "@use We Plough: 1, 3",
    texts: """
      @text We Plough
      # We Plough the Fields
      @refrain Good gifts
      @verse 1
      We plough the fields, and scatter
      The good seed on the land.

      @verse 2
      He only is the Maker
      Of all things near and far.

      @verse 3
      We thank thee then, O Father,
      For all things bright and good.
      @end
      ! Please be seated.
      @text Good gifts
      All good gifts around us
      Are sent from heaven above.
      """,
  }

  with_church(church, () => {
    expect run_command("c morning 2027-01-10")
      == previewed(
        pages: """
          ---------- page 1 of 1 ----------
          # We Plough the Fields
            We plough the fields, and scatter
            The good seed on the land.
          > All good gifts around us
          > Are sent from heaven above.

            We thank thee then, O Father,
            For all things bright and good.
          > All good gifts around us
          > Are sent from heaven above.

          ! Please be seated.
          """,
        reasons: """
          orders/morning.txt:1: @use We Plough: 1, 3
            Used verses 1, 3 of "We Plough", from texts/a.txt:1.

              texts/a.txt:3: @refrain Good gifts
                Used "Good gifts", from texts/a.txt:17.

              texts/a.txt:3: @refrain Good gifts
                The refrain is written out after 2 verses.
          """,
      )
  })
}

test "cited verses keep the paragraphs that they have in the whole text" with scenarios {
  church = Church {
    order: "@use John 1:1, 3, 6",
    texts: """
      @text John 1
      @verse 1
      In the beginning was the Word.
      @verse 2
      The same was in the beginning with God.
      @verse 3
      All things were made by him.
      @verse 4
      In him was life.

      @verse 5
      And the light shineth in darkness.
      @verse 6
      There was a man sent from God.
      @always

      Here endeth the lesson.
      > Thanks be to God.
      """,
  }

  with_church(church, () => {
    expect run_command("c morning 2027-01-10")
      == previewed(
        pages: """
          ---------- page 1 of 1 ----------
            In the beginning was the Word.
            All things were made by him.

            There was a man sent from God.

            Here endeth the lesson.
          > Thanks be to God.
          """,
        reasons: """
          orders/morning.txt:1: @use John 1:1, 3, 6
            Used verses 1, 3, 6 of "John 1", from texts/a.txt:1.
          """,
      )
  })
}

test "parts of verses are cited from a fallback that has a blank" with scenarios {
  church = Church {
    calendar: "[Seasons]\nEpiphany: January 6 to February 2",
    order: "@use Psalm 72:1-7 | Psalm for \{season}:1–2a, 45b",
    texts: """
      @text Psalm for Epiphany
      @verse 1a
      O give thanks unto the Lord;
      @verse 1b
      > make known his deeds among the people.
      @verse 2a
      Sing unto him, sing psalms unto him:
      @verse 2b
      > talk ye of all his wondrous works.
      @verse 3
      @use A text that nobody supplied
      @verse 45a
      That they might observe his statutes.
      @verse 45b
      > Praise ye the Lord.
      """,
  }

  with_church(church, () => {
    expect run_command("c morning 2027-01-10")
      == previewed(
        pages: """
          ---------- page 1 of 1 ----------
            O give thanks unto the Lord;
          > make known his deeds among the people.

            Sing unto him, sing psalms unto him:
          > Praise ye the Lord.
          """,
        season: "Epiphany",
        reasons: """
          orders/morning.txt:1: @use Psalm 72:1-7 | Psalm for \{season}:1–2a, 45b
            "Psalm 72:1-7" isn't supplied.
            Used verses 1–2a, 45b of "Psalm for Epiphany", from texts/a.txt:1.
          """,
      )
  })
}

test "a text that's supplied under the whole name is used in place of a verse" with scenarios {
  church = Church {
    order: "@use John 3:16\n@use John 3:17\n@use John 3",
    texts: """
      @text John 3
      @verse 16
      For God so loved the world.
      @verse 17
      For God sent not his Son to condemn.
      @text John 3:16
      So God loved the world.
      """,
  }

  with_church(church, () => {
    expect run_command("c morning 2027-01-10")
      == previewed(
        pages: """
          ---------- page 1 of 1 ----------
            So God loved the world.

            For God sent not his Son to condemn.

            For God so loved the world.
            For God sent not his Son to condemn.
          """,
        reasons: """
          orders/morning.txt:1: @use John 3:16
            Used "John 3:16", from texts/a.txt:6.

          orders/morning.txt:2: @use John 3:17
            Used verse 17 of "John 3", from texts/a.txt:1.

          orders/morning.txt:3: @use John 3
            Used "John 3", from texts/a.txt:1.
          """,
      )
  })
}

const psalms = """
  @text Psalm 119
  @verse 105
  Thy word is a lamp unto my feet.
  @verse 107
  I am afflicted very much.
  @text Psalm 100
  O be joyful in the Lord.
  """

test "a verse that's missing from a range stops the booklet, even in an optional slot"
    with scenarios {
  church = Church {
    order: "Let us say the psalm.\n@optional Psalm 119:105-107 | Psalm 100",
    texts: psalms,
  }

  with_church(church, () => {
    expect run_command("c morning 2027-01-10") == CommandResult {
      exit_code: 1,
      stderr: "booklet: orders/morning.txt:2: the list 105-107 asks for verse 106, "
        + "which isn't marked in \"Psalm 119\", at texts/a.txt:1\n",
    }
  })
}

test "a list that goes backward is a mistake at its slot" with scenarios {
  church = Church { order: "Let us say the psalm.\n@use Psalm 119:107, 105", texts: psalms }

  with_church(church, () => {
    expect run_command("c morning 2027-01-10") == CommandResult {
      exit_code: 1,
      stderr: "booklet: orders/morning.txt:2: the list 107, 105 goes backward to verse 105\n",
    }
  })
}

test "a wrong mark is a mistake even in a text that isn't used" with scenarios {
  church = Church {
    order: "Let us pray.",
    texts: """
      @text Psalm 23
      @verse 1
      The Lord is my shepherd.
      @verse 2b
      He leadeth me beside the still waters.
      """,
  }

  with_church(church, () => {
    expect run_command("c morning 2027-01-10") == CommandResult {
      exit_code: 1,
      stderr: "booklet: texts/a.txt:4: verse 2b can't come after 1: "
        + "numbers go upward, and parts go from a without a gap\n",
    }
  })
}

test "an antiphon can come from its psalm" with scenarios {
  church = Church {
    order: "@refrain Psalm 8:1\n@use Psalm 8:3-4\n@end",
    texts: """
      @text Psalm 8
      # Psalm 8
      @verse 1
      O Lord, how excellent is thy name!

      @verse 3
      When I consider thy heavens,

      @verse 4
      What is man, that thou art mindful of him?
      """,
  }

  with_church(church, () => {
    expect run_command("c morning 2027-01-10")
      == previewed(
        pages: """
          ---------- page 1 of 1 ----------
          # Psalm 8
            When I consider thy heavens,
          > O Lord, how excellent is thy name!

            What is man, that thou art mindful of him?
          > O Lord, how excellent is thy name!
          """,
        reasons: """
          orders/morning.txt:1: @refrain Psalm 8:1
            Used verse 1 of "Psalm 8", from texts/a.txt:1.

          orders/morning.txt:2: @use Psalm 8:3-4
            Used verses 3-4 of "Psalm 8", from texts/a.txt:1.

          orders/morning.txt:1: @refrain Psalm 8:1
            The refrain is written out after 2 verses.
          """,
      )
  })
}

test "a verse has the heading below its mark, and a backslash prints a line that looks marked"
    with scenarios {
  church = Church {
    order: "// For the choir only\n@use Psalm 119:9\n\\//Cristo vive//\n\\# 12\n",
    texts: """
      @text Psalm 119
      @verse 1
      # Aleph
      Blessed are the undefiled.
      @verse 9
      # Beth
      Wherewithal shall a young man cleanse his way?
      """,
  }

  with_church(church, () => {
    expect run_command("c morning 2027-01-10")
      == previewed(
        pages: """
          ---------- page 1 of 1 ----------
          # Beth
            Wherewithal shall a young man cleanse his way?

            //Cristo vive//
            # 12
          """,
        reasons: """
          orders/morning.txt:2: @use Psalm 119:9
            Used verse 9 of "Psalm 119", from texts/a.txt:1.
          """,
      )
  })
}
