// The restaurant's lunches and dinners, and a dish's sales and absences in them.
import json { Json }
import sql { Row }
import time { Date }
import ./amounts { Pesos, Portions }

pub type Shift = lunch | dinner
pub Shift is Json
pub Shift is Row

// A dinner that runs past midnight still has the date on which it began.
pub data Service is Row { night: Date, shift: Shift }

// All that a dish sold in one service.
pub data Sold { service: Service, portions: Portions, revenue: Pesos }
  where portions > 0 and revenue >= 0

// A time when a dish couldn't be ordered. With no last night it hasn't ended, and with no shift
// it's for both.
pub data Absence { first_night: Date, last_night: Date? = none, shift: Shift? = none }

pub fn Absence.covers(self, service: Service) -> Bool {
  if @shift is some(shift) and shift != service.shift { return false }
  if @last_night is some(last) and last < service.night { return false }
  @first_night <= service.night
}
