// The settings that say who works here, and in which time zone.
import system
import zone { Zone }
import server/config
import ./wall_clock { WallClock }

pub data Workplace { employees: config.Tokens, zone: Zone }

pub fn Workplace.from_settings() -> Workplace {
  Workplace { employees: config.tokens_from_env("EMPLOYEES"), zone: zone.local(system.time_zone()) }
}

pub fn Workplace.clock(self) -> WallClock { WallClock { zone: @zone, now: Clock.now() } }
