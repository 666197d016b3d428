// Works out how long orders take, for half of a batch's days at a time.
import ./lanes { Words, half_width, no_words }
import ./made_up { Source }
import ./odds { Kind }
import ./service_table { Bands, Entries, look_up }

pub trait TimesOrders {
  // What one lane gets.
  spec time(self, gap_roll: u32, service_roll: u32) -> u32

  times(self, gap_rolls: Words, service_rolls: Words) -> Words
}

pub spec fn follows<T: TimesOrders>(timer: T, source: Source) -> Bool {
  every gap_roll: u32 {
    every service_roll: u32 {
      timer.time(gap_roll, service_roll) == source.service(gap_roll, service_roll)
    }
  }
}

// The bands are a copy, so that they can stay in registers.
pub data ByTable { bands: Bands, entries: read Entries }

pub ByTable is TimesOrders {
  spec fn time(self, gap_roll: u32, service_roll: u32) -> u32 {
    look_up(@bands, @entries, gap_roll, service_roll)
  }

  inline fn times(self, gap_rolls: Words, service_rolls: Words) -> Words {
    claim every lane in 0..half_width {
      result[lane] == @time(gap_rolls[lane], service_rolls[lane])
    }

    var seconds = no_words
    for lane in 0..half_width {
      seconds[lane] = look_up(@bands, @entries, gap_rolls[lane], service_rolls[lane])
    }

    seconds
  }
}

pub data ByFormula { kinds: [Kind] }

pub ByFormula is TimesOrders {
  spec fn time(self, gap_roll: u32, service_roll: u32) -> u32 {
    made_up.by_formula(@kinds, gap_roll, service_roll)
  }

  inline fn times(self, gap_rolls: Words, service_rolls: Words) -> Words {
    claim every lane in 0..half_width {
      result[lane] == @time(gap_rolls[lane], service_rolls[lane])
    }

    var scales = [F32(0); half_width], services = no_words
    for done, kind in @kinds {
      invariant every lane in 0..half_width {
        ticket = odds.ticket(gap_rolls[lane], service_rolls[lane])
        identical(scales[lane], made_up.scale_for(@kinds[..done], ticket))
      }

      for lane in 0..half_width {
        ticket = odds.ticket(gap_rolls[lane], service_rolls[lane])
        scales[lane] = if kind.first_ticket <= ticket { kind.scale } else { scales[lane] }
      }
    }

    for lane in 0..half_width {
      services[lane] = odds.service(service_rolls[lane], scales[lane])
    }

    services
  }
}
