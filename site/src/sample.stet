// The house that a first visit shows. Its feasts are real, but its rules are only an illustration.
import ./booklets { Booklet }
import ./house { House }
import ./rules { Pair, Rule, Ruling }
import ./seasons { Anchor, Length, Season }

table Feast       | title: Str                | anchor: Anchor | length: Length | is_rest: Bool {
  theophany       | "Theophany"               | :date(1, 6)    | 9              | false
  hypapante       | "Hypapante"               | :date(2, 2)    | 8              | false
  charalambos     | "St Charalambos"          | :date(2, 10)   | 1              | false
  forty_martyrs   | "Forty Martyrs"           | :date(3, 9)    | 1              | false
  annunciation    | "Annunciation"            | :date(3, 25)   | 1              | true
  george          | "St George"               | :date(4, 23)   | 1              | false
  theologian      | "St John the Theologian"  | :date(5, 8)    | 1              | false
  constantine     | "Sts Constantine & Helen" | :date(5, 21)   | 1              | false
  forerunner      | "Birth of the Forerunner" | :date(6, 24)   | 1              | false
  apostles        | "Sts Peter & Paul"        | :date(6, 29)   | 2              | false
  transfiguration | "Transfiguration"         | :date(8, 6)    | 8              | false
  dormition       | "Dormition"               | :date(8, 15)   | 9              | false
  cross           | "Exaltation of the Cross" | :date(9, 14)   | 8              | false
  entry           | "Entry of the Theotokos"  | :date(11, 21)  | 5              | false
  nativity        | "Nativity"                | :date(12, 25)  | 7              | true
  publican        | "Publican’s Week"         | :pascha(-70)   | 7              | false
  cheesefare      | "Cheesefare Week"         | :pascha(-55)   | 7              | false
  lent            | "Great Lent"              | :pascha(-48)   | 40             | false
  holy_week       | "Palms & Holy Week"       | :pascha(-8)    | 8              | true
  bright_week     | "Bright Week"             | :pascha(0)     | 7              | true
  mid_pentecost   | "Mid-Pentecost"           | :pascha(24)    | 8              | false
  ascension       | "Ascension"               | :pascha(39)    | 9              | false
  pentecost       | "Pentecost"               | :pascha(49)    | 7              | false
  all_saints      | "All Saints"              | :pascha(56)    | 1              | false
}

fn Feast.season(self) -> Season {
  Season { id: Int(self), name: @title, anchor: @anchor, length: @length, is_rest: @is_rest }
}

fn pair(fixed: Feast, movable: Feast) -> Pair { Pair { fixed: Int(fixed), movable: Int(movable) } }

fn rule(fixed: Feast, movable: Feast, ruling: Ruling) -> Rule {
  Rule { pair: pair(fixed, movable), ruling }
}

pub fn sample_house() -> House {
  var sample = House(
    Feast.all.map(feast => feast.season()),
    rules: [
      rule(:hypapante, :publican, :combine(10)),
      rule(:forty_martyrs, :cheesefare, :combine(12)),
      rule(:forty_martyrs, :lent, :combine(10)),
      rule(:annunciation, :lent, :combine(24)),
      rule(:george, :lent, :transfer(:fixed, :pascha(1))),
      rule(:george, :holy_week, :transfer(:fixed, :pascha(1))),
      rule(:george, :bright_week, :combine(18)),
      rule(:theologian, :bright_week, :combine(9)),
      rule(:theologian, :mid_pentecost, :usual_books),
      rule(:constantine, :ascension, :combine(14)),
    ],
    scribes: ["Fr Ioasaph", "Fr Loukas"],
  )
  for made in [pair(:forty_martyrs, :lent), pair(:theologian, :bright_week)] {
    sample.mark_made(Booklet(made)) catch _ { panic("the sample has these seasons") }
  }

  sample
}
