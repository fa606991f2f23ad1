import server/scenarios { anonymous }
import ./account { joined }
import ./main { play }

with scenarios

test "anyone who's signed in can host a gig, and each has its own code" {
  play(() => {
    ann = joined("Ann")
    code = ann.send(Server.lobby.host())
    expect code.size == 6 and ann.send(Server.lobby.host()) != code
    expect anonymous().send(Server.lobby.host()) fails e and e.kind is :signed_out
  })
}
