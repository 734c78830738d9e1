import ./helpers { timeline_of }

fn converted(first: Str, second: Str, list: Str) -> Conversion {
  convert(Editions(timeline_of(first, "A"), timeline_of(second, "B")), notes.parse(list))
}

const folded = "time 3/4 |: bars 4 :| bars 4"
const written_out = "time 3/4 bars 6 rest 4 bars 2"

test "a note on a repeat goes to each place where it's written out" {
  expect converted(folded, written_out, "2: a\n4 beat 2+1/3 (2nd time): b").text == """
    A                        B                                      Note
    2 (1st time)             2                                      a
    2 (2nd time)             6                                      a
    4 beat 2+1/3 (2nd time)  8 beat 2+1/3, bar 2 of the 4-bar rest  b

    2 notes, 0 flagged.

    """
}

test "a note on a written-out repeat gets its time through" {
  expect converted(written_out, folded, "4-9: a").text == """
    A    B               Note
    4    4 (1st time)    a
    5-8  1-4 (2nd time)  a
    9    5               a

    1 note, 0 flagged.

    """
}

test "what's cut, or may be, is flagged and gets no place" {
  full = `time 4/4 bars 2 "X" bars 2 "Y" bars 2 "Z" bars 3`
  cut = `time 4/4 bars 2 "X" "Y" bars 2 "Z" bars 2`
  expect converted(full, cut, "2-5: a\n6: b\n8: c") == Conversion {
    is_flagged: true,
    text: """
      A    B                              Note
      2    2                              a
      3-4  FLAGGED: not in B              a
      5    3                              a
      6    4                              b
      8    FLAGGED: can't be placed in B  c

      3 notes, 2 flagged.

      """,
  }
}

test "a note across music that only the other part has leaves that music out" {
  expect converted(`time 4/4 bar "X" "Y" bar`, `time 4/4 bar "X" bar "Y" bar`, "1-2: a").text
    == "A  B  Note\n1  1  a\n2  3  a\n\n1 note, 0 flagged.\n"
}

test "a second ending of half a bar begins on its downbeat" {
  gavotte = "time 4/4 |: pickup 2/4 bar [1 bar 2/4 :| [2 bar 2/4 ] pickup 2/4 bar"
  expect converted("time 4/4 pickup 2/4 bars 5", gavotte, "4 beat 1: a\n4 beat 3: b").text == """
    A         B                    Note
    4 beat 1  3 beat 1 (2nd time)  a
    4 beat 3  3 beat 3             b

    2 notes, 0 flagged.

    """
}

test "a minuet's divided bars keep their times through, with its da capo written out or not" {
  signed = `time 3/4 |: pickup 1/4 bars 3 bar 2/4 :|: pickup 1/4 bars 3 bar 2/4 :| fine`
    + ` "Trio" |: pickup 1/4 bars 3 bar 2/4 :| da-capo`
  in_full = `time 3/4 pickup 1/4 bars 15 bar 2/4 "Trio" pickup 1/4 bars 15 bar 2/4`
  expect converted(signed, in_full, "4 beat 3: a\n4 (3rd time): b\n0 (2nd time): c").text == """
    A                    B          Note
    4 beat 3 (1st time)  8 beat 3   a
    4 beat 3 (2nd time)  12 beat 3  a
    4 beat 3 (3rd time)  28 beat 3  a
    4 (3rd time)         28         b
    0 beat 3 (2nd time)  4 beat 3   c

    3 notes, 0 flagged.

    """
  expect converted(in_full, signed, "24: a").text == """
    A             B                        Note
    24 beats 1-2  12 beats 1-2 (2nd time)  a
    24 beat 3     0 beat 3 (3rd time)      a

    1 note, 0 flagged.

    """
}

test "an upbeat in a new meter isn't confused with a beat of the short bar before it" {
  minuet = `time 3/4 bars 7 bar 2/4 "Trio" time 2/4 pickup 1/4`
  expect converted("{minuet} counted bars 8", "{minuet} bars 8", "8 beat 2: a\n9 beat 2: b").text
    == "A         B          Note\n8 beat 2  8a beat 2  a\n9 beat 2  8b beat 2  b\n\n2 notes, 0 flagged.\n"
}
