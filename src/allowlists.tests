import server/scenarios
import ./lab { add_person, signed_in, with_server }

with scenarios

test "each trust level has an allowlist of its own, which admins keep" {
  with_server(() => {
    root = signed_in("root")
    (_, olga) = add_person(root, "olga", "operator")
    for _ in 0..2 {
      expect root.put("/allowlists/trusted/storage", "").status() == 204
    }

    expect olga.put("/allowlists/trusted/camera", "").status() == 403
    expect olga.delete("/allowlists/trusted/storage").status() == 403
    expect root.put("/allowlists/total/storage", "").status() == 404
    expect root.put("/allowlists/trusted/Storage", "").status() == 404
    expect root.delete("/allowlists/limited/storage").status() == 404

    listed = olga.get("/allowlists/trusted")
    expect listed.int_at("items.size") == 1
    expect listed.text_at("items.0.class") == "storage"
      and listed.text_at("items.0.added_by") == "root"
    expect olga.get("/allowlists/limited").int_at("items.size") == 0
  })
}

test "a class that's removed and added again has a new rule" {
  with_server(() => {
    root = signed_in("root")
    _ = root.put("/allowlists/limited/keyboard", "")
    first_id = root.get("/allowlists/limited").int_at("items.0.id")
    expect root.delete("/allowlists/limited/keyboard").status() == 204
    expect root.delete("/allowlists/limited/keyboard").status() == 404
    expect root.get("/allowlists/limited").int_at("items.size") == 0

    _ = root.put("/allowlists/limited/keyboard", "")
    expect root.get("/allowlists/limited").int_at("items.0.id") != first_id
  })
}
