// The settings that say who works here, and in which time zone.
import system
import zone { Zone }
import server/config
import ./protocol { Audience }
import ./refusal { Refusal }
import ./wall_clock { WallClock }

pub data Workplace { employees: config.Tokens, supervisors: config.Tokens, zone: Zone }

pub fn Workplace.from_settings() -> Workplace {
  employees = config.tokens_from_env("EMPLOYEES")
  supervisors = config.tokens_from_env("SUPERVISORS")
  if employees.overlaps(supervisors) {
    fail config.invalid("SUPERVISORS", "it shares a token with EMPLOYEES")
  }

  if not employees.names().all(name => can_be_addressed(name)) {
    fail config.invalid("EMPLOYEES", "a name can't have a space or a comma, or be *")
  }

  Workplace { employees, supervisors, zone: zone.local(system.time_zone()) }
}

fn can_be_addressed(name: Str) -> Bool { name != "*" and not name.has(' ') and not name.has(',') }

test can_be_addressed {
  "Zoë"     => true
  "Ann Lee" => false
  "ann,bo"  => false
  "*"       => false
}

pub fn Workplace.clock(self) -> WallClock { WallClock { zone: @zone, now: Clock.now() } }

// Returns each name once, in sorted order.
pub fn Workplace.recipients(self, audience: Audience) -> List<Text> {
  claim if audience is :everyone { succeeds and result == @employees.names() }
  claim if audience is :only(asked) and succeeds {
    every name: Text { result.has(name) == asked.has(name) }
  }

  :only(names) = audience else return @employees.names()
  if not names.all(name => @employees.has(name)) { fail Refusal.no_such_person }
  Set.of(names).keys().sorted()
}

// Returns the recipients of an emergency, and then each other name once, in the order given.
pub fn Workplace.recipients_and_strangers(self, audience: Audience) -> (List<Text>, List<Text>) {
  :only(names) = audience else return (@employees.names(), [])
  distinct = Set.of(names).keys()
  recipients = distinct.filter(name => @employees.has(name))
  if recipients.is_empty() { fail Refusal.no_such_person }
  (recipients.sorted(), distinct.filter(name => not @employees.has(name)))
}
