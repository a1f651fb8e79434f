// What this browser remembers between visits.
import json { Json }
import storage
import ./rules/score { Stars }
import ./rules/week { Weekday }

pub table Pace | label: Str | ticks_a_second: F64 {
  gentle       | "Gentle"   | 6.0
  steady       | "Steady"   | 10.0
  brisk        | "Brisk"    | 15.0
}

Pace is Json

// `best` has the most stars that have been earned on each day, by the day's name.
data Memory { best: Map<Text, Stars> = Map(), pace: Pace = :steady, has_sound: Bool = true }
Memory is Json

live memory = storage.slot("lines-across-the-courtyard", Memory {})

pub live pace = @memory.value.pace
pub live has_sound = @memory.value.has_sound

// The first day that has no star yet, or else the one that has the fewest.
pub live suggested_day = Weekday.all.min_by(weekday => stars(weekday)) else Weekday.monday

pub fn stars(weekday: Weekday) -> Stars { @memory.value.best.get(weekday.name) else 0 }

pub fn record(weekday: Weekday, earned: Stars) {
  @memory.change(it => {
    if earned > (it.best.get(weekday.name) else 0) { it.best[weekday.name] = earned }
  })
}

pub fn set_pace(chosen: Pace) { @memory.change(it => it.pace = chosen) }
pub fn set_sound(is_on: Bool) { @memory.change(it => it.has_sound = is_on) }
