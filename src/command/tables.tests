// What the command says of the marks in a table.
import server/scenarios
import ../main { printed }

test "a row that fuses with the top of its table has merged with it" with scenarios {
  page = """
    page 26 14
    box table at 3 3 size 20 8 width 0.5
    line row from 3 3.875 to 23 3.875 width 0.35
    copier dark times 2
    """
  expect printed(page) == """
    Generation 0: the original
    Generation 1: copier dark
      table merged with row, near (12.6, 3.6)
    Generation 2: copier dark
      no new damage

    Summary
      table  merged in 1
      row    merged in 1

    """
}

test "a row merges with its table, and the column that crosses their gap doesn't" with scenarios {
  page = """
    page 20 14
    box table at 3 3 size 14 8 width 0.35
    line row from 3 3.85 to 17 3.85 width 0.5
    line column from 7 3 to 7 11 width 0.35
    fax fine
    fax standard
    """
  expect printed(page) == """
    Generation 0: the original
    Generation 1: fax fine
      no new damage
    Generation 2: fax standard
      table merged with row, near (10.5, 3.5)

    Summary
      table   merged in 2
      row     merged in 2
      column  survived

    """
}

test "a stub that grows to the far side of its box has merged with it" with scenarios {
  page = """
    page 12 8
    box table at 1 1 size 8.65 6 width 0.5
    line stub from 1 3.125 to 9.05 3.125 width 0.05
    copier office skew 0 blur 0 grain 0 softness 0 spread 0.05
    """
  expect printed(page) == """
    Generation 0: the original
    Generation 1: copier office
      table merged with stub, near (9.1, 3.1)

    Summary
      table  merged in 1
      stub   merged in 1

    """
}

test "a table whose corners only fill in has survived" with scenarios {
  page = """
    page 30 14
    box table at 3 3 size 24 8 width 0.5
    line row from 3 7 to 27 7 width 0.35
    line column from 12 3 to 12 11 width 0.35
    copier dark times 8
    """
  expect printed(page) == """
    Generation 0: the original
    Generation 1: copier dark
      no new damage
    Generation 2: copier dark
      no new damage
    Generation 3: copier dark
      no new damage
    Generation 4: copier dark
      no new damage
    Generation 5: copier dark
      no new damage
    Generation 6: copier dark
      no new damage
    Generation 7: copier dark
      no new damage
    Generation 8: copier dark
      no new damage

    Summary
      table   survived
      row     survived
      column  survived

    """
}

test "a row that keeps clear of the top of its table has survived" with scenarios {
  page = """
    page 30 14
    box table at 3 3 size 24 8 width 0.5
    line row from 3 4 to 27 4 width 0.5
    copier office
    fax fine
    """
  expect printed(page) == """
    Generation 0: the original
    Generation 1: copier office
      no new damage
    Generation 2: fax fine
      no new damage

    Summary
      table  survived
      row    survived

    """
}
