import ./sheet { black }

fn even_gray(ink: u8) -> Sheet { Sheet { width: 60, height: 60, ink: List.filled(3600, ink) } }

// The pixels that are far enough from the edges not to be lightened by them.
fn middle(sheet: Sheet) -> List<u8> {
  List.filled_by(1600, at => sheet.at(10 + at % 40, 10 + at / 40))
}

test "no machine puts ink on a blank page" (model: Model, grain: u8, spread: i8, seed: u64) {
  machine = Machine { ..model.machine(), grain: F64(grain) / 2.55, spread: F64(spread) / 256.0 }
  expect machine.reproduce(even_gray(white), random.new(seed)) == even_gray(white)
}

test "a fax prints only black and white" (model: Model, ink: [u8; 30], spread: i8, seed: u64) {
  fax = Machine { ..model.machine(), device: :fax, spread: F64(spread) / 1000.0 }
  sheet = Sheet { width: 30, height: 20, ink: List.filled_by(600, at => ink[at % 30]) }
  expect fax.reproduce(sheet, random.new(seed)).ink.all(pixel => pixel == white or pixel == black)
}

test "a plain fax drops a light gray, and fills a dark one" {
  fax = Model.standard.machine()
  expect middle(fax.reproduce(even_gray(77), random.new(1))).all(ink => ink == white)
  expect middle(fax.reproduce(even_gray(179), random.new(1))).all(ink => ink == black)
}

test "a photo fax turns a gray into dots, and a copier keeps it gray" {
  dotted = middle(Model.photo.machine().reproduce(even_gray(128), random.new(1)))
  expect 640 < dotted.count(ink => ink == black) < 960
  copied = middle(Model.office.machine().reproduce(even_gray(100), random.new(1)))
  expect copied.all(ink => 80 < ink < 140)
}

test "no machine puts ink on a page that looks blank" (
  model: Model,
  inks: [u8; 7],
  threshold: u8,
  softness: u8,
  grain: u8,
  seed: u64,
) {
  machine = Machine {
    ..model.machine(),
    threshold: F64(1 + threshold % 99),
    softness: F64(softness % 101),
    grain: F64(grain % 101),
  }

  // An SVG shows ink up to 8 as white.
  faint = Sheet { width: 30, height: 28, ink: List.filled_by(840, at => 8 - inks[at / 120] % 9) }
  expect machine.reproduce(faint, random.new(seed)) == Sheet.blank(30, 28)
}
