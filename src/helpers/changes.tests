// Each way that a client can outdate an answer which a preparer has seen.
import server/scenarios { TestClient }
import ./client_calls { give, remove_file, send_reply, upload }
import ./office { Office, landlord, open_office }
import ./preparer_calls { judge }

pub type Change = amount | changed_back | above | new_file | removed_file | reply

// `id` is the question whose answer the change outdates.
pub data Case { office: Office, ann: TestClient, ann_id: Text, id: Text, change: Change }

// Ann has four answers, and each is waiting to be checked.
pub fn Case.new(change: Change) -> Case {
  office = open_office()
  (ann, ann_id) = landlord(office, "ann")
  give(ann, office.rent, "80")
  for name in ["one.pdf", "two.pdf"] { upload(ann, office.lease, name) }
  id = if change is :new_file | :removed_file { office.lease } else { office.rent }
  Case { office, ann, ann_id, id, change }
}

pub fn Case.make_change(self) {
  match @change {
    :amount => give(@ann, @id, "8000")
    :changed_back => for entry in ["8000", "80"] { give(@ann, @id, entry) }
    :above => for entry in ["No", "Yes"] { give(@ann, @office.rental, entry) }
    :new_file => upload(@ann, @id, "three.pdf")
    :removed_file => remove_file(@ann, @id, "one.pdf")
    :reply => {
      judge(@office.pat, @ann_id, @id, :sent_back("Only 80?"))
      send_reply(@ann, @id, "Yes.")
    }
  }
}
