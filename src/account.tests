import test_tabs { css, open_tab }
import server/scenarios { anonymous, checkpoint, wait }
import ./main { play }
import ./people
import ./reset
import ./helpers/accounts { new_client, sign_in_by_form, signed_in }

test "signing in takes the right password, which its owner can change" with scenarios, test_tabs {
  play(() => {
    (_, tab) = (new_client("ann"), open_tab("/"))
    sign_in_by_form(tab, "ann", "a-wrong-one")
    expect tab.is_visible("Those details don't match an account.")
    sign_in_by_form(tab, "ann", "a-password")
    tab.visit("/account")
    tab.type("Current password", "a-password")
    tab.type("New password", "another-password")
    tab.click("Change password")
    expect tab.is_visible("Your password has been changed.")
  })
}

test "a stranger is told to ask for an invitation, and gets no account and no mail"
    with scenarios, test_tabs {
  play(() => {
    (tab, since) = (open_tab("/"), checkpoint())
    for code in [none, some(Text("")), some(Text("12345678"))] {
      joining = Server.account.join("eve", "eve@example.com", "a-password", code)
      reply = anonymous().post_call(joining)
      expect reply.status() == 403 and reply.text_at("message") == "You need an invitation to join."
    }

    expect anonymous().send(Server.account.sign_in("eve@example.com", "a-password")) fails _

    anonymous().send(Server.reset.send_link("eve@example.com"))
    wait(10m)
    expect since.outgoing_calls("MAIL").is_empty()
    expect signed_in("admin").send(Server.people.list()).map(it => it.name) == ["Admin"]
    expect tab.texts(css("button")) == ["Sign in"]
    expect tab.is_visible("New here? Ask your preparer for an invitation.")
  })
}

test "the first admin gives themselves a name" with scenarios, test_tabs {
  play(() => {
    admin = signed_in("admin")
    tab = admin.open_tab("/account")
    tab.type("Your name", "Pat Rivera")
    tab.click("Change name")
    expect admin.send(Server.account.my_name()) == "Pat Rivera"
  })
}
