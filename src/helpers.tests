// Steps that the scenes share.
import json
import server/scenarios { Reply, TestClient, anonymous, as_user }

pub const server_settings: List<Text> = ["ADMIN_NAME=admin", "ADMIN_PASSWORD=admin password"]

// A member who is signed in.
pub data Person { id: Text, client: TestClient }

fn enter(path: Str, name: Str) -> Person {
  reply = anonymous().post(path, "name={name}&password={name}+password", :form)
  Person { id: reply.text_at("id"), client: as_user(name).with_login(reply) }
}

pub fn sign_up(name: Str) -> Person { enter("/join", name) }
pub fn log_in(name: Str) -> Person { enter("/login", name) }

pub fn set_staff(by: Person, member: Person, is_staff: Bool) -> Reply {
  by.client.put("/members/{member.id}/role", json.object().put("is_staff", is_staff).finish())
}

pub fn hire(name: Str) -> Person {
  person = sign_up(name)
  expect set_staff(log_in("admin"), person, true).status() == 204
  person
}
