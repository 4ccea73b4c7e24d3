// Numbers the announcements. The count is in memory, since an emergency can't wait for the disk.
import ./announcement { Id }

pub shared port Numbering = Counter { next_id }

pub data Counter { last_id: Id }

fn Counter.next_id(edit self) -> Id {
  @last_id += 1
  @last_id
}
