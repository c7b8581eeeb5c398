import ./helpers { trio }

test "a fork, a merge and each kind of shortcut" {
  trail = [
    Visit { config: trio(), exit: :pointers([trio("+dee"), trio("-ann"), trio("+dee -ann")]) },
    Visit { config: trio("+dee"), exit: :pointers([trio("+dee -ann")]) },
    Visit { config: trio("-ann"), exit: :shortcut(trio("+dee -ann -bob"), :silence) },
    Visit {
      config: trio("+dee -ann -bob"),
      exit: :shortcut(trio("+dee -ann -bob -cy"), :far_behind),
    },
  ]

  var labels = Labels()
  expect labels.draw(trail, trio("+dee -ann -bob -cy"), "done").join("\n") == """
    C0 [ann bob cy]     ─┬─> C1 +dee
                         ├─> C2 -ann
                         └─> C3 +dee -ann
    C1 [ann bob cy dee] ───> C3 -ann
    C2 [bob cy]         ···> C4 shortcut, as no majority answered in time
    C4 [cy dee]         ···> C5 shortcut, as it learned of later changes
    C5 [dee]            done
    """
}

test "a label depends on the changes, and not on their order or just the hosts" {
  var labels = Labels()
  expect labels.describe(trio("+dee +eve")) == labels.describe(trio("+eve +dee"))
  expect labels.describe(trio()) == "C1 [ann bob cy]"
  expect labels.describe(trio("+dee -dee")) == "C2 [ann bob cy]"
}
