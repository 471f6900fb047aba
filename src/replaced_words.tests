// What a client wrote in place of a document, once they've added a file.
import test_tabs { BrowserTab, css }
import server/scenarios { kill, start }
import ./answers
import ./main { play }
import ./questions
import ./helpers/accounts { invited, signed_in }
import ./helpers/client_calls { give, remove_file, upload }
import ./helpers/pages { press }
import ./helpers/preparer_calls { close_year }
import ./helpers/season { ready_season }

with scenarios, test_tabs

const words = "A second employer paid me $9,000 and sent no form"

fn shows_both(tab: BrowserTab) -> Bool {
  tab.count(css("#q-w2 .file")) == 2
    and tab.texts(css("#q-w2 .replaced")) == ["Replaced by a file: {words}"]
}

test "a preparer sees the words that a file replaced, and the client sees just the files" {
  play(() => {
    (admin, (di, di_id)) = (signed_in("admin"), invited("di"))
    admin.send(Server.questions.add_standard())
    give(di, "employed", "Yes")
    give(di, "w2", words)
    for name in ["acme.pdf", "other.pdf"] { upload(di, "w2", name) }
    tab = admin.open_tab("/clients/{di_id}?show=to_check")
    expect shows_both(tab)
    tab.click("All (11)")
    expect shows_both(tab)
    press(tab, "w2", "Mark checked")
    expect shows_both(tab)

    kill()
    start([])
    tab.reload()
    expect shows_both(tab)
    close_year(admin, di_id)
    tab.reload()
    expect tab.is_visible("Closed unfinished") and shows_both(tab)
    expect di.open_tab("/").count(css("#q-w2 .file")) == 2
    expect not di.post_call(Server.answers.mine()).contains("second employer")
  })
}

test "the latest words show whenever there's a file, even after a swap or on a retired answer" {
  play(() => {
    season = ready_season()
    (ann, tab) = (season.ann, season.pat.open_tab("/clients/{season.ann_id}"))
    expect replaced(tab) == ""
    remove_file(ann, "w2", "acme.pdf")
    give(ann, "w2", "It's lost")
    upload(ann, "w2", "wrong.pdf")
    remove_file(ann, "w2", "wrong.pdf")
    expect replaced(tab) == ""
    upload(ann, "w2", "right.pdf")
    expect replaced(tab) == "Replaced by a file: It's lost"

    remove_file(ann, "w2", "right.pdf")
    give(ann, "w2", words)
    expect replaced(tab) == ""
    for name in ["acme.pdf", "other.pdf"] { upload(ann, "w2", name) }
    give(ann, "employed", "No")
    tab.visit("/clients/{season.ann_id}?show=retired")
    expect shows_both(tab)
  })
}

fn replaced(tab: BrowserTab) -> Text {
  tab.reload()
  tab.texts(css(".replaced")).join(" ")
}
