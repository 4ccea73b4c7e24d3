// Which employees are connected, so that a supervisor knows whom to tell in person.

// This has room for several devices, and for dead connections that haven't timed out yet.
const max_connections_each = 20

pub shared port Presence = Connections { arrive, leave, is_connected }

pub type Connections { names: List<Text> = [] }  // A name is here once for each connection.
  // Nobody can crowd the others out.
  claim every name: Text { @names.count(each => each == name) <= 20 }

pub fn Connections.new() -> Connections { Connections {} }

// However a connection ends, its Visit is dropped.
pub unique type Visit { name: Text } cleanup Presence.leave(name)

fn Connections.arrive(edit self, name: Str) -> Visit? {
  claim (result is none) == ((old @names).count(each => each == name) == 20)

  if @names.count(each => each == name) >= max_connections_each { return none }
  @names.push(name)
  Visit { name }
}

fn Connections.leave(edit self, name: Str) {
  if @names.find_where(each => each == name) is some(index) { _ = @names.swap_remove(index) }
}

fn Connections.is_connected(self, name: Str) -> Bool { @names.any(each => each == name) }
