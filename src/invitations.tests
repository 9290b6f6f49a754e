import server/scenarios
import server/scenarios { anonymous, checkpoint }
import ./account { mailed_code }
import ./main { play }
import ./people
import ./reset
import ./roles { Role }
import ./studio { Colleague, hired }

with scenarios

// Returns the code in the link that's mailed to them.
pub fn invite(sender: Colleague, name: Str, role: Role = :artist) -> Text {
  since = checkpoint()
  sender.client.send(Server.people.invite(name, "{name}@example.com", role))
  mailed_code(name, since)
}

// Tries to choose a password by a link.
pub fn link_works(code: Str) -> Bool {
  anonymous().send(Server.reset.set_password(code, "a-password")) catch e {
    expect e.message == "This link has been used or has expired."
    return false
  }

  true
}

test "a coordinator who is removed can't come back by a spare address" {
  is_disabled = each(true, false)
  play(() => {
    (cleo, cy) = (hired("cleo", :coordinator), hired("cy", :coordinator))
    spare_link = invite(cy, "spare", :coordinator)
    if is_disabled {
      cleo.client.send(Server.people.set_disabled(cy.id, true))
    } else {
      cleo.client.send(Server.people.set_role(cy.id, :artist))
    }

    expect not link_works(spare_link)
  })
}
