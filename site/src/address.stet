// Which thicket is meant: its series, and its number there.
import ./deeps
import ./riverbank { ThicketNumber }
import ./thicket { Thicket }

pub type Series = riverbank | deep

pub data Address { series: Series, number: ThicketNumber }

pub fn Address.on_riverbank(number: ThicketNumber) -> Address {
  Address { series: :riverbank, number }
}

pub fn Address.deep(number: ThicketNumber) -> Address { Address { series: :deep, number } }

pub fn Address.next(self) -> Address { Address { ..self, number: @number + 1 } }

pub fn Address.title(self) -> Text {
  match @series {
    :riverbank => "{@number}. {riverbank.name(@number)}"
    :deep => "Deep {@number}. {deeps.name(@number)}"
  }
}

pub fn Address.advice(self) -> Text {
  match @series {
    :riverbank => riverbank.advice(@number)
    :deep => deeps.advice(@number)
  }
}

pub fn Address.grow(self) -> Thicket {
  claim result.is_deep() == (@series == :deep)

  match @series {
    :riverbank => riverbank.grow(@number)
    :deep => deeps.grow(@number)
  }
}
