// The types that generated scenes in several files draw.
import ../model { Who }

// Few values are drawn, so that the edges of plans and changes often meet.
pub type Few = Int where 0 <= it <= 4

pub type Recipients = both | just(Who)

pub fn Recipients.list(self) -> List<Who> {
  if self is :just(who) { [who] } else { [:ann, :bo] }
}

pub fn Recipients.word(self) -> Text {
  if self is :just(who) { who.name } else { "*" }
}
