import test_tabs { open_tab }
import server/members
import server/rules
import server/saved_state
import server/scenarios { anonymous, becomes_true, checkpoint, wait }
import ./helpers { new_owner, sign_in_by_form, signed_in }
import ./main { play, scene_settings }
import ./people
import ./reset
import ./round

test "signing in takes the right password, which its owner can change" with scenarios, test_tabs {
  play(() => {
    (_, tab) = (new_owner("ann"), open_tab("/"))
    sign_in_by_form(tab, "ann", "a-wrong-one")
    expect tab.is_visible("Those details don't match an account.")
    sign_in_by_form(tab, "ann", "a-password")
    tab.visit("/account")
    tab.type("Current password", "a-password")
    tab.type("New password", "another-password")
    tab.click("Change password")
    expect tab.is_visible("Your password has been changed.")
  })
}

test "a visitor can't join, is mailed no code, and is told to ask the groomer"
    with scenarios, test_tabs {
  play(() => {
    (since, code) = (checkpoint(), each<Text?>(none, "", "123456"))
    expect anonymous()
        .send(Server.account.join("Mal", "mal@example.com", "a-password", code)) fails e
      and e.message == "You need an invitation to join."
    expect anonymous().send(Server.account.sign_in("mal@example.com", "a-password")) fails _
    anonymous().send(Server.reset.send_link("mal@example.com"))
    wait(1m)
    expect since.outgoing_calls("MAIL").is_empty()
    expect signed_in("admin").send(Server.people.list()).size == 1

    tab = open_tab("/")
    expect tab.is_visible("New here? Ask your groomer for an invitation.")
    expect not tab.is_visible("Create an account")
  })
}

test "a server that can't send mail says so, and lets only the groomer in" with scenarios {
  settings = scene_settings().filter(setting => not setting.starts_with("MAIL_FROM="))
  scenarios.run(main.main, autostart: false, settings: settings, () => {
    since = checkpoint()
    scenarios.start([])
    expect becomes_true(5s, () => since.was_logged("mail can't be sent"))

    (gail, no_mail) = (signed_in("admin"), "This site can't send email yet.")
    expect gail.send(Server.people.invite("Ann", "ann@example.com", :owner)) fails e
      and e.message == no_mail
    expect anonymous().send(Server.reset.send_link("admin@example.com")) fails e
      and e.message == no_mail
    expect anonymous().send(Server.account.join("Bo", "bo@example.com", "a-password", none)) fails e
      and e.message == "You need an invitation to join."
    expect gail.send(Server.people.list()).size == 1
  })
}

// Saves an account that nobody invited, as joining used to.
fn save_anns_old_account() {
  with saved_state.Store = database.open(state.store_options) {
    password = members.hash_password("a-password", database)
    database.change(rules.no_caller(), (_, tx) => {
      ann = members.add_account(edit tx, "ann@example.com", password, database)
      members.confirm_address(
        edit tx,
        ann.id,
        "ann@example.com",
        members.allowed_by_app(),
        database,
      )
    })
  }
}

fn main_after_ann_joined() -> u8 {
  save_anns_old_account() catch e { panic("couldn't save her account: {e}") }
  main.main()
}

test "someone who joined without an invitation still signs in" with scenarios {
  scenarios.run(main_after_ann_joined, () => {
    expect signed_in("ann").send(Server.round.list()).is_empty()
  })
}
