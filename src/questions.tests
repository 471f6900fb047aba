import server/scenarios { anonymous }
import ./account { joined, signed_in }
import ./main { play }

with scenarios

test "only a preparer can list the questions" {
  play(() => {
    expect signed_in("admin").send(Server.questions.list()).is_empty()
    expect joined("ann").send(Server.questions.list()) fails e and e.kind is :forbidden
    expect anonymous().send(Server.questions.list()) fails e and e.kind is :signed_out
  })
}
