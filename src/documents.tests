import server/scenarios { anonymous, kill, start, stored_rows }
import ./main { play }
import ./helpers/client_calls { give, own_item, remove_file, upload }
import ./helpers/office { landlord, open_office }
import ./helpers/preparer_calls { judge }

with scenarios

test "a file outlasts a restart, and only its owner and preparers can open it" {
  play(() => {
    office = open_office()
    ((ann, ann_id), (bo, _)) = (landlord(office, "ann"), landlord(office, "bo"))
    upload(ann, office.lease, "lease.pdf")
    kill()
    start([])

    item = own_item(ann, office.lease)
    file_id = item.answer.files()[0].id
    path: Text = "/files/{ann_id}/{file_id}"
    expect ann.get(path).contains("%PDF-1.7 lease.pdf") and office.pat.get(path).status() == 200
    expect bo.get(path).status() == 404 and anonymous().get(path).status() == 401

    removing = Server.documents.remove(2026, Seen.of(item.question), file_id)
    expect bo.send(removing) fails e and e.kind is :not_found
    expect office.pat.send(removing) fails e and e.kind is :forbidden
    ann.send(removing)
    expect ann.get(path).status() == 404
    expect own_item(ann, office.lease).answer.status() == :unanswered
  })
}

test "another file clears the check" {
  play(() => {
    office = open_office()
    (ann, ann_id) = landlord(office, "ann")
    upload(ann, office.lease, "one.pdf")
    judge(office.pat, ann_id, office.lease, :checked)
    upload(ann, office.lease, "two.pdf")
    answer = own_item(ann, office.lease).answer
    expect answer.status() == :to_check
      and answer.files().map(it => it.name) == ["one.pdf", "two.pdf"]
  })
}

test "a checked answer that loses one of its files is to be checked again" {
  play(() => {
    office = open_office()
    (ann, ann_id) = landlord(office, "ann")
    for name in ["one.pdf", "two.pdf"] { upload(ann, office.lease, name) }
    judge(office.pat, ann_id, office.lease, :checked)
    remove_file(ann, office.lease, "two.pdf")
    expect own_item(ann, office.lease).answer.status() == :to_check
  })
}

test "words can stand in for a file, but can't replace one" {
  play(() => {
    office = open_office()
    (ann, _) = landlord(office, "ann")
    give(ann, office.lease, "I'll bring it in.")
    upload(ann, office.lease, "lease.pdf")
    expect give(ann, office.lease, "Never mind.") fails e
      and e.message.contains("You've added a file")
    expect upload(ann, office.rent, "rent.pdf") fails e
      and e.message.contains("doesn't take a file")
  })
}

test "no small change adds much to what's saved, however many files there are" {
  file_count = each(2, 25)
  play(() => {
    office = open_office()
    (ann, ann_id) = landlord(office, "ann")
    for page in 0..file_count { upload(ann, office.lease, "{page}.pdf") }
    item = own_item(ann, office.lease)
    removing = Server.documents.remove(2026, Seen.of(item.question), item.answer.files()[0].id)

    expect bytes_added(() => upload(ann, office.lease, "last.pdf")) < 500
    expect bytes_added(() => ann.send(removing)) < 500
    expect bytes_added(() => judge(office.pat, ann_id, office.lease, :checked)) < 500
    expect bytes_added(() => give(ann, office.rental, "No")) < 500
  })
}

fn bytes_added(change: fn()) -> Int {
  before = stored_rows("folders")[0].value.size
  change()
  stored_rows("folders")[0].value.size - before
}
