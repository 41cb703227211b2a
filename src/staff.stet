// Who counts as staff.
import server/members { Members }

pub const staff_role = 1
pub const admin_role = 2

pub fn is_staff(people: Members, id: Str) -> Bool {
  // The rules and the code both call this, so only this claim would notice a mistake in it. A
  // member who has only joined has the role 0.
  claim result == (people.get(id) is some(member) and member.role > 0 and not member.disabled)

  people.get(id) is some(member) and member.role >= staff_role and not member.disabled
}
