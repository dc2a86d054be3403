// How much a member may store, with a small quota in place of the real one.
import io
import tasks
import server/scenarios { Reply, TestClient, power_loss, start }
import ../allowances { Allowances, Allowed }
import ./helpers {
  checked, no_packing, recheck, rejudged, sign_up, upload, with_server, work_folder,
}

// A capture whose file has this many bytes. Its curve rises once, and so packs into 10.
fn upload_of_size(client: TestClient, size: Size) -> Reply {
  upload(client, "0\n1\n" + "#".repeat(size - 4))
}

fn is_over_quota(reply: Reply) -> Bool { reply.status() == 403 and reply.contains("over_quota") }

test "an upload may fill the quota, which counts a member's files and packed curves"
    with scenarios, Allowed = Allowances { bytes_per_member: 100 } {
  with_server(() => {
    (ann, bo) = (sign_up("ann"), sign_up("bo"))
    expect is_over_quota(upload_of_size(ann, 101))
    first = checked(ann, upload_of_size(ann, 40).text_at("id")).text_at("id")
    power_loss()
    start([])
    expect is_over_quota(upload_of_size(ann, 51))
    expect ann.get("/captures").int_at("captures.size") == 1
    expect io.list_names(work_folder).is_empty()

    // This one's curve takes her over the quota, and is saved all the same.
    expect checked(ann, upload_of_size(ann, 50).text_at("id")).text_at("status") == "passed"
    expect upload_of_size(bo, 100).status() == 202

    expect ann.delete("/captures/{first}").status() == 204
    expect is_over_quota(upload_of_size(ann, 41)) and upload_of_size(ann, 40).status() == 202
  })
}

test "a curve that's saved as a file counts by that file's size"
    with scenarios, Allowed = Allowances { ..no_packing, bytes_per_member: 200 } {
  with_server(() => {
    ann = sign_up("ann")
    id = checked(ann, upload_of_size(ann, 40).text_at("id")).text_at("id")
    room = 200 - 40 - ann.get("/captures/{id}/curve").body.size
    expect is_over_quota(upload_of_size(ann, room + 1))
    expect checked(ann, upload_of_size(ann, room).text_at("id")).text_at("status") == "passed"
  })
}

test "uploads that race can't go over the quota together"
    with scenarios, Allowed = Allowances { bytes_per_member: 100 } {
  with_server(() => {
    ann = sign_up("ann")
    replies = simulate(only: [], () => tasks.map_index(3, _ => upload_of_size(ann, 35)))
    expect replies.count(reply => reply.status() == 202) == 2 and replies.any(is_over_quota)
  })
}

test "a recheck counts toward the quota as its upload would"
    with scenarios, Allowed = Allowances { bytes_per_member: 140 } {
  with_server(() => {
    ann = sign_up("ann")
    id = checked(ann, upload_of_size(ann, 40).text_at("id")).text_at("id")
    copied = rejudged(ann, id, `{}`).text_at("id")
    expect is_over_quota(upload_of_size(ann, 41))
    replies = simulate(only: [], () => tasks.map([id, copied], it => recheck(ann, it, `{}`)))
    expect replies.count(reply => reply.status() == 202) == 1 and replies.any(is_over_quota)

    expect recheck(ann, id, `{}`).body == upload_of_size(ann, 40).body
    expect ann.get("/captures").int_at("captures.size") == 3
  })
}
