// A retry is a report that has the same sighting and `report_id` as an earlier one.
import server/db { Tx }
import server/row
import ./access { Agent, Sightings, Writable }
import ./admission { Name }
import ./decisions { decide_again }
import ./grounds { Grounds, read_grounds }
import ./sightings { Sighting, Standing, standings }

pub type Attempt = first_try | retry

// Says whether a report with this id is a retry. If it isn't, its id is saved, so that the next is.
pub fn recognize(edit tx: Tx, agent: Agent, sighting: Sighting, report_id: Name) -> Attempt {
  saved = tx.execute_one<Int>("""
    insert into {agent.reports().under_parent(sighting.id)} (report_id) values ({report_id})
    on conflict (sighting_id, report_id) do nothing returning sighting_id
    """)
  if saved is none { :retry } else { :first_try }
}

// Answers a retry with the sighting's standing decision, since an earlier one may have been
// overturned. It only makes a new one in place of an admission whose grounds have gone.
pub fn tell_again(edit tx: Tx, sightings: Writable<Sightings>, sighting: Sighting) -> Standing {
  claim if succeeds {
    decide_again(_, _, sighting) returned result or last Tx.find<Standing> returned some(result)
  }

  // An admission is only repeated if what's in force now still bears it out.
  claim if succeeds and result.status == :admitted {
    decide_again(_, _, sighting) returned result
      or (last read_grounds(_, asked) returned grounds
        and asked == [sighting]
        and still_admits(grounds, sighting, result))
  }

  // Nothing else is decided again.
  claim before decide_again(_, _, _) {
    last Tx.find<Standing> returned some(standing)
      and standing.status == :admitted
      and last read_grounds(_, asked) returned grounds
      and asked == [sighting]
      and not still_admits(grounds, sighting, standing)
  }

  standing = row.required(tx.find<Standing>(standings(sightings.read_only()), sighting.id))
  if standing.status != :admitted { return standing }
  if upholds(read_grounds(edit tx, [sighting]), sighting, standing.rule_id) { return standing }
  decide_again(edit tx, sightings, sighting)
}

// The claims' own wording of `upholds`. They stay apart, so that one slip can't change both.
spec fn still_admits(grounds: Grounds, sighting: Sighting, told: Standing) -> Bool {
  grounds.decide(sighting).outcome.status == :admitted and match told.rule_id {
    some(id) => any rule in grounds.rules { rule.id == id }
    none => true
  }
}

// Says whether the sighting would still be admitted, and any rule that admitted it is in force.
fn upholds(grounds: Grounds, sighting: Sighting, rule_id: Int?) -> Bool {
  grounds.decide(sighting).outcome.status == :admitted
    and (rule_id is none or grounds.rules.any(rule => rule_id == some(rule.id)))
}
