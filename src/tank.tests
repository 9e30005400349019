// These tests use the tank as a client does, on a whole farm.
import ./farm { Farm }
import ./helpers { send, send_all }

test "LOAD lists the cows whose milk is in the tank, lowest number first" {
  var farm = Farm(50, 1)
  expect send(edit farm, "LOAD 1") == "OK 0"
  send_all(edit farm, ["ADVANCE 5090"])
  expect send(edit farm, "LOAD 1") == """
    OK 5
    cow=8 milkings=1 yield=9666
    cow=27 milkings=1 yield=9712
    cow=28 milkings=1 yield=8296
    cow=34 milkings=1 yield=8923
    cow=50 milkings=1 yield=12179
    """
  expect send(edit farm, "LOAD 0") == "ERR missing" and send(edit farm, "LOAD 2") == "ERR missing"
}

test "a cow's milkings share one line of a load" {
  var farm = Farm(1, 1)
  send_all(edit farm, ["ADVANCE 86400"])
  expect send(edit farm, "LOAD 1") == "OK 1\ncow=1 milkings=3 yield=32704"
}
