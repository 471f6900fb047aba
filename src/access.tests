import calls { Seen }
import server/access_test { Customer }
import server/scenarios { TestClient, anonymous }
import server/two_worlds
import ./main { play }
import ./people
import ./question_details { Details }
import ./questions
import ./helpers/accounts { id_of, invited, new_client, signed_in }
import ./helpers/client_calls { answering, own_item }
import ./helpers/office { landlord, open_office, use_every_feature }
import ./helpers/preparer_calls { close_year, move_on, reopening, starting_for_all }
import ./helpers/samples { after }

// This fails if a user can see or change what's another's, or use what's only for staff. It finds
// each export by itself.
test "each route keeps users apart" with scenarios {
  set_time_limit(5m)
  access_test.run(play_with_questions, set_up_users, [
    :shared("/_calls/account/join"),
    :shared("/_calls/reset/*"),
  ])
}

// The test above lets a `:shared` route send anything. This one plays a scene twice, changing only
// a secret, and fails if any route then sends an outsider something different.
test "only staff can tell what a member's email address is" with scenarios {
  set_time_limit(5m)
  two_worlds.run(play_with_questions, worlds => {
    (admin, (bo, bo_id)) = (signed_in("admin"), invited("bo"))
    _ = worlds.secretly_either(
      owner: admin,
      outsiders: [bo, anonymous()],
      () => admin.post_call(Server.people.invite("Ann", "ann@example.com", :client)),
      () => admin.post_call(Server.people.invite("Ann", "amy@example.com", :client)),
    )

    use_every_feature(admin, bo, bo_id, "bo")
  })
}

test "a client can't tell how another has answered" with scenarios {
  set_time_limit(5m)
  two_worlds.run(play, worlds => {
    office = open_office()
    ((ann, _), (bo, bo_id)) = (landlord(office, "ann"), invited("bo"))
    rent = own_item(ann, office.rent)
    _ = worlds.secretly_either(
      owner: ann,
      outsiders: [bo, anonymous()],
      () => ann.post_call(answering(rent, "18400")),
      () => ann.post_call(answering(rent, "7")),
    )

    use_every_feature(office.pat, bo, bo_id, "bo")
  })
}

// List what a lower role may use after `except`, so that a route that's added later is refused too.
const only_for_admins = """
  /_calls/people/* except /_calls/people/list /_calls/people/invite /_calls/people/withdraw
  /_calls/people/set_disabled
  """

// This is called for each of two users, on one server. If the test can't make an export work, it
// prints a line to add here, and a release waits for that.
fn set_up_users(name: Str) -> Customer {
  (user, signed_out, admin) = (new_client(name), new_client("old-{name}"), signed_in("admin"))
  expect signed_out.post("/_calls/sign_out", "").status() == 204
  ((clerk, _), (leaver, leaver_id)) =
    (invited("clerk-{name}", :preparer, 2026), invited("left-{name}", :preparer))
  try_out_a_question(admin)
  use_every_feature(admin, user, id_of(admin, name), name)
  go_through_two_years(admin, id_of(admin, name))
  use_every_feature(admin, user, id_of(admin, name), name)
  Customer {
    people: [user],
    staff: [copy admin, copy clerk],  // They may see every user's data.
    staff_only: [
      "/_calls/people/*", "/_calls/questions/*", "/_calls/clients/*", "/_calls/reviews/decide",
      "/_calls/reviews/check_all", "/_calls/reminders/*", "/_calls/tax_years/*",
    ],
    refused: [(signed_out, "/_calls/account/my_name"), (clerk, only_for_admins)],
    leavers: [(leaver, admin.new_call(Server.people.set_disabled(leaver_id, true)))],
  }
}

fn go_through_two_years(preparer: TestClient, client_id: Str) {
  close_year(preparer, client_id)
  preparer.send(reopening(preparer, client_id))
  move_on(preparer, client_id)
  close_year(preparer, client_id)
  preparer.send(starting_for_all(preparer, 2028))
}

fn try_out_a_question(preparer: TestClient) {
  parent_id = copy preparer.send(Server.questions.list())[0].question.id
  details = Details {
    prompt: "Which?",
    kind: :choice,
    choices: "A\nB",
    parent_id,
    opens_on: ["Yes"],
  }

  id = preparer.send(Server.questions.add(details))
  listed = preparer.send(Server.questions.list()).first_where(it => it.question.id == id) else never
  preparer.send(Server.questions.move(Seen.of(listed.question), after(parent_id), none))
  preparer.send(Server.questions.delete(Seen.of(listed.question)))
}

// All clients share the questions, so those are written just once.
fn play_with_questions(scene: fn()) {
  play(() => {
    _ = open_office()
    scene()
  })
}
