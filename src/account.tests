import test_tabs { css, open_tab }
import server/scenarios { Reply, anonymous, checkpoint, wait }
import ./main { play }
import ./people
import ./reset
import ./helpers/accounts { mailed_code, new_client, sign_in_by_form, signed_in }

fn post_join(name: Str, code: Text?) -> Reply {
  anonymous().post_call(Server.account.join(name, "{name}@example.com", "a-password", code))
}

test "signing in takes the right password, which its owner can change" with scenarios, test_tabs {
  play(() => {
    (_, tab) = (new_client("ann"), open_tab("/"))
    sign_in_by_form(tab, "ann", "a-wrong-one")
    expect tab.is_visible("Those details don't match an account.")
    sign_in_by_form(tab, "ann", "a-password")
    tab.visit("/account")
    tab.type("Current password", "a-password")
    tab.type("New password", "another-password")
    tab.click("Change password")
    expect tab.is_visible("Your password has been changed.")
  })
}

test "nobody joins without the code that was mailed to their address" with scenarios {
  play(() => {
    since = checkpoint()
    _ = post_join("ann", none)
    code = if anyone_may_join { mailed_code("ann", since) } else { "" }
    refusal = if anyone_may_join { "That code is wrong" } else { "You need an invitation" }
    expect post_join("bo", code).contains(refusal)
    expect anonymous().send(Server.account.sign_in("bo@example.com", "a-password")) fails _
  })
}

test "a stranger is told to ask for an invitation, and gets no account and no mail"
    with scenarios, test_tabs {
  play(() => {
    (tab, since) = (open_tab("/"), checkpoint())
    for code in [none, some(Text("12345678"))] {
      reply = post_join("eve", code)
      expect reply.status() == 403 and reply.contains("You need an invitation")
    }

    anonymous().send(Server.reset.send_link("eve@example.com"))
    wait(10m)
    expect since.outgoing_calls("MAIL").is_empty()
    expect signed_in("admin").send(Server.people.list()).map(it => it.name) == ["Admin"]
    expect tab.texts(css("button")) == ["Sign in"]
    expect tab.is_visible("New here? Ask your preparer for an invitation.")
  })
}

test "the first admin gives themselves a name" with scenarios, test_tabs {
  play(() => {
    admin = signed_in("admin")
    tab = admin.open_tab("/account")
    tab.type("Your name", "Pat Rivera")
    tab.click("Change name")
    expect admin.send(Server.account.my_name()) == "Pat Rivera"
  })
}
