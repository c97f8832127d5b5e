// The days that the page offers as starting points.
import ./clock { Hour }
import ./plan { Plan }
import ./reservoir { Release, Reservoir, Stored }
import ./standing { Terms }
import ./town { Block }

pub table Scenario | label: Str          | story: Str {
  breakdown        | "Evening breakdown" | "Two generators trip just before the evening peak."
  heat_wave        | "Heat wave"         | "Air conditioners run on after the solar farms fade."
  cold_snap        | "Cold snap"         | "The gas plant is iced up, and cold homes surge hard."
  drought          | "Drought"           | "Supply is low all day, and the reservoir is nearly dry."
  calm             | "Ordinary day"      | "Nothing has broken. Drag the supply down and see."
}

pub fn Scenario.plan(self) -> Plan {
  var plan = match self {
    :breakdown => breakdown()
    :heat_wave => heat_wave()
    :cold_snap => cold_snap()
    :drought => drought()
    :calm => calm()
  }

  plan.is_protected[Int(Block.hospital)] = true
  plan.is_protected[Int(Block.waterworks)] = true
  plan
}

fn reservoir_of(stored: Stored, releases: [(Hour, Release)]) -> Reservoir {
  var reservoir = Reservoir(stored)
  for (hour, release) in releases { reservoir.set_release(hour, release) }
  reservoir
}

fn calm() -> Plan {
  Plan {
    demand: [
      360, 335, 320, 315, 325, 365, 450, 530, 565, 550, 530, 520,
      515, 510, 515, 535, 580, 645, 700, 710, 665, 585, 495, 415,
    ],
    supply: [740; 24],
    reservoir: Reservoir(300),
    terms: Terms { turn: 120, rest: 120, surge: 30 },
  }
}

fn breakdown() -> Plan {
  Plan {
    ..calm(),
    supply: [
      480, 480, 480, 480, 480, 480, 480, 480, 480, 490, 510, 560,
      580, 580, 560, 450, 400, 400, 400, 400, 430, 470, 470, 470,
    ],
    reservoir: reservoir_of(360, [
      (7, 20), (8, 40), (9, 20), (16, 30), (17, 60), (18, 50), (19, 20),
    ]),
  }
}

fn heat_wave() -> Plan {
  Plan {
    demand: [
      470, 440, 420, 405, 400, 410, 440, 485, 535, 585, 630, 670,
      700, 725, 740, 745, 740, 730, 715, 690, 655, 610, 560, 510,
    ],
    supply: [
      490, 490, 490, 490, 490, 490, 510, 550, 595, 630, 655, 665,
      670, 665, 650, 625, 590, 545, 505, 490, 490, 490, 490, 490,
    ],
    reservoir: Reservoir(480),
    terms: Terms { turn: 90, rest: 120, surge: 40 },
  }
}

fn cold_snap() -> Plan {
  Plan {
    demand: [
      480, 465, 460, 465, 490, 555, 650, 720, 715, 660, 600, 565,
      545, 540, 550, 590, 660, 725, 745, 720, 675, 615, 555, 510,
    ],
    supply: [
      520, 520, 500, 470, 450, 450, 450, 460, 490, 530, 570, 590,
      600, 600, 590, 570, 550, 540, 540, 540, 540, 540, 540, 540,
    ],
    reservoir: Reservoir(600),
    terms: Terms { turn: 60, rest: 90, surge: 70 },
  }
}

fn drought() -> Plan {
  Plan {
    ..calm(),
    supply: [
      300, 300, 300, 300, 300, 300, 330, 380, 410, 430, 440, 450,
      450, 450, 440, 430, 430, 440, 460, 460, 450, 420, 380, 330,
    ],
    reservoir: Reservoir(120),
    terms: Terms { turn: 180, rest: 120, surge: 20 },
  }
}

test "every scenario protects the hospital and the waterworks, and nothing else" {
  plan = each(Scenario.all).plan()
  expect Block.all.filter(block => plan.is_protected[Int(block)]) == [:waterworks, :hospital]
}
