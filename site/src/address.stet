// Which thicket is meant: its series, and its number there.
import ./course { Course, ThicketNumber }
import ./deeps
import ./riverbank
import ./tangle { Tangle }
import ./thicket { Thicket }

pub type Series = riverbank | deep

pub fn Series.course(self) -> read Course {
  match self {
    :riverbank => riverbank.thickets
    :deep => deeps.thickets
  }
}

pub data Address { series: Series, number: ThicketNumber }

pub fn Address.on_riverbank(number: ThicketNumber) -> Address {
  Address { series: :riverbank, number }
}

pub fn Address.deep(number: ThicketNumber) -> Address { Address { series: :deep, number } }

pub fn Address.next(self) -> Address { Address { ..self, number: @number + 1 } }

pub fn Address.title(self) -> Text {
  prefix = if @series == :deep { "Deep " } else { "" }
  "{prefix}{@number}. {@series.course().name(@number)}"
}

pub fn Address.advice(self) -> Text { @series.course().advice(@number) }

// The same address always gives the same thicket.
pub fn Address.grow(self) -> Thicket {
  claim result.is_deep() == (@series == :deep)

  @series.thicket_or_spare(@series.course().plan(@number).grow())
}

// There are too many wild plans for a test to try. Each thicket opens the next, so one that
// wouldn't open would end its series for good. The spare is always the same, so one test shows that
// it grows.
pub fn Series.thicket_or_spare(self, take tangle: Tangle) -> Thicket {
  if @checked(tangle) is some(thicket) { return thicket }
  @checked(@course().spare.grow()) else panic("the spare thicket fails its checks")
}

fn Series.checked(self, take tangle: Tangle) -> Thicket? {
  match self {
    :riverbank => Thicket.from_tangle(tangle)
    :deep => Thicket.deep_from_tangle(tangle)
  }
}
