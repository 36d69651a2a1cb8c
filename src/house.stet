// One party of players, and what each of them has yet to be sent.
import ./names { Name }
import ./outbox { Outbox }
import ./refusal { Refusal }

const max_members = 8

type Member { name: Name, outbox: Outbox = Outbox() }

pub type House { members: List<Member> = [] }

pub fn House.new() -> House { House {} }

pub fn House.is_empty(self) -> Bool { @members.is_empty() }

pub fn House.join(edit self, name: Name) fails Refusal {
  if @members.any(member => member.name == name) { fail Refusal.name_taken }
  if @members.size >= max_members { fail Refusal.house_full }
  @members.push(Member { name })
  @announce_party()
}

pub fn House.leave(edit self, name: Name) {
  @members.retain(member => member.name != name)
  @announce_party()
}

pub fn House.has_output(self, name: Name) -> Bool { not @member(name).outbox.parts.is_empty() }

pub fn House.take_output(edit self, name: Name) -> Outbox {
  replace(edit @member(name).outbox, Outbox())
}

fn House.member(self, name: Name) -> edit Member {
  @members.first_where(member => member.name == name) else panic("a member stays until they leave")
}

fn House.announce_party(edit self) {
  @tell_everyone("party {@members.map(member => member.name).join(" ")}\n")
}

fn House.tell_everyone(edit self, take lines: Text) {
  part = Frozen.of(lines)
  for edit member in @members { member.outbox.add(part) }
}
