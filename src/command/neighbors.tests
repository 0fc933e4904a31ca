// What the command says of marks that are drawn close together.
import server/scenarios
import ../main { printed }

const two_boxes = """
  page 20 12
  box day at 3 3 size 6 6 width 0.75
  box month at 9.25 3 size 6 6 width 0.75

  """

test "boxes that swell toward each other, but don't touch, survive" with scenarios {
  expect printed(two_boxes + "copier worn\ncopier dark") == """
    Generation 0: the original
    Generation 1: copier worn
      no new damage
    Generation 2: copier dark
      no new damage

    Summary
      day    survived
      month  survived

    """
}

test "boxes merge in the generation that first shows them joined" with scenarios {
  expect printed(two_boxes + "copier worn\ncopier dark\nfax standard") == """
    Generation 0: the original
    Generation 1: copier worn
      no new damage
    Generation 2: copier dark
      no new damage
    Generation 3: fax standard
      day merged with month, near (9.1, 3.6)

    Summary
      day    merged in 3
      month  merged in 3

    """
}

test "boxes whose edges a fax has shifted survive" with scenarios {
  expect printed(two_boxes + "fax fine\ncopier office\nfax standard") == """
    Generation 0: the original
    Generation 1: fax fine
      no new damage
    Generation 2: copier office
      no new damage
    Generation 3: fax standard
      no new damage

    Summary
      day    survived
      month  survived

    """
}

test "rules that swell toward each other survive" with scenarios {
  page = """
    page 60 10
    line upper from 5 4 to 55 4 width 1
    line lower from 5 5.25 to 55 5.25 width 1
    copier worn
    copier office
    copier office
    """
  expect printed(page) == """
    Generation 0: the original
    Generation 1: copier worn
      no new damage
    Generation 2: copier office
      no new damage
    Generation 3: copier office
      no new damage

    Summary
      upper  survived
      lower  survived

    """
}

test "the bars of a bar code survive" with scenarios {
  page = """
    page 12 12
    line one from 3 2 to 3 10 width 0.5
    line two from 3.75 2 to 3.75 10 width 0.5
    line three from 4.65 2 to 4.65 10 width 0.75
    line four from 5.55 2 to 5.55 10 width 0.5
    copier light
    copier worn
    copier dark
    """
  expect printed(page) == """
    Generation 0: the original
    Generation 1: copier light
      no new damage
    Generation 2: copier worn
      no new damage
    Generation 3: copier dark
      no new damage

    Summary
      one    survived
      two    survived
      three  survived
      four   survived

    """
}

test "a bullet that swells toward a rule survives" with scenarios {
  page = """
    page 20 10
    line rule from 2 6 to 18 6 width 1
    dot bullet at 10 4.15 size 2
    fax photo
    copier dark
    copier worn
    """
  expect printed(page) == """
    Generation 0: the original
    Generation 1: fax photo
      no new damage
    Generation 2: copier dark
      no new damage
    Generation 3: copier worn
      no new damage

    Summary
      rule    survived
      bullet  survived

    """
}

test "hairlines that grow together end to end merge" with scenarios {
  page = """
    page 10 6
    line left from 1 3.075 to 5.05 3.075 width 0.05
    line right from 5.15 3.075 to 9 3.075 width 0.05
    copier office skew 0 blur 0 grain 0 softness 0 spread 0.05
    """
  expect printed(page) == """
    Generation 0: the original
    Generation 1: copier office
      left merged with right, near (5.1, 3.1)

    Summary
      left   merged in 1
      right  merged in 1

    """
}

test "lines that merge, part and join again are listed each time" with scenarios {
  page = """
    page 12 12
    line left from 2.325 2 to 2.325 10 width 0.61
    line right from 3.2 2 to 3.2 10 width 0.6
    fax photo threshold 25
    fax photo
    copier dark threshold 80
    copier dark times 2
    """
  expect printed(page) == """
    Generation 0: the original
    Generation 1: fax photo
      no new damage
    Generation 2: fax photo
      left merged with right, near (2.8, 2.2)
    Generation 3: copier dark
      no new damage
    Generation 4: copier dark
      left merged with right, near (2.7, 2.5)
    Generation 5: copier dark
      no new damage

    Summary
      left   merged in 2
      right  merged in 2

    """
}

test "a hairline breaks beside a heavy line" with scenarios {
  page = """
    page 30 10
    line heavy from 3 4 to 27 4 width 1
    line hair from 3 5.1 to 27 5.1 width 0.1
    fax fine
    """
  expect printed(page) == """
    Generation 0: the original
    Generation 1: fax fine
      hair broke into 4 pieces (it had 1)

    Summary
      heavy  survived
      hair   broke in 1

    """
}
