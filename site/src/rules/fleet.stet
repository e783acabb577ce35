// How many carts each ward needs. By Little's law, the carts that are out at once are those that
// leave in a day, times the days that a circuit takes.
import ./days { in_days }
import ./hospital { Hospital }
import ./linen { Counts }
import ./places { WardId }
import ./timing
import ./usage { Usage }

pub const margin_percent = 20

// A ward needs one cart to use while another is washed.
pub const fewest_carts = 2

// This stands in until any cart has been all the way round.
pub const assumed_circuit = 36h

// A ward whose carts haven't been timed has the whole hospital's `circuit`. `may_need` is the same
// as `carts`, unless the ward's guess gives more and its latest cart came back used up.
pub data Need {
  ward: WardId,
  use: Usage,
  loads_a_day: F64,
  circuit: Duration,
  carts: Int,
  may_need: Int,
}

// `linen` is what it takes to fill all the `carts`.
pub data Fleet { needs: List<Need>, carts: Int, may_need: Int, linen: Counts, circuit: Duration? }

pub fn recommend(hospital: Hospital) -> Fleet {
  full = hospital.full_load
  circuits = timing.circuits(hospital.journal)
  overall = timing.typical(circuits.map(circuit => circuit.time))
  needs = hospital.open_wards().map(ward => {
    times = circuits.filter(circuit => circuit.ward == ward).map(circuit => circuit.time)
    circuit = timing.typical(times) else overall else assumed_circuit
    use = usage.learn(hospital, ward)
    loads_a_day = in_loads(use.sheets, use.towels, full)
    carts = carts_for(loads_a_day, circuit)

    // A used-up cart can't show that a guess is too high.
    guess = hospital.wards[ward].guess
    by_guess = carts_for(in_loads(F64(guess.sheets), F64(guess.towels), full), circuit)
    is_in_doubt = hospital.journal.latest_collection(ward) is some(move) and move.is_used_up()
    may_need = if is_in_doubt { max(carts, by_guess) } else { carts }
    Need { ward, use, loads_a_day, circuit, carts, may_need }
  })

  total = needs.sum(need => need.carts)
  Fleet {
    needs,
    carts: total,
    may_need: needs.sum(need => need.may_need),
    linen: Counts(total * full.sheets, total * full.towels),
    circuit: overall,
  }
}

fn in_loads(sheets: F64, towels: F64, full: Counts) -> F64 {
  max(sheets / F64(full.sheets), towels / F64(full.towels))
}

fn carts_for(loads_a_day: F64, circuit: Duration) -> Int {
  // Rounding to hundredths keeps a float's last digit from costing a whole cart.
  hundredths = (loads_a_day * in_days(circuit) * F64(100 + margin_percent)).round()
  max(fewest_carts, (hundredths.to_int() else panic("counts and times are bounded")).ceil_div(100))
}
