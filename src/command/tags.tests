// What the command writes for charts with tags.
import server/scenarios
import ../main { expect_code, expect_refusal, expect_rows }

test "each tag gets a function, with a case for each state that has it" with scenarios {
  expect_code("tag_functions")
}

test "a tag is true if any region has it, and the functions come as the tags first appear"
    with scenarios {
  expect_code("tag_in_any_region")
}

test "a state that's only remembered doesn't make its tags true" with scenarios {
  expect_code("tag_of_remembered_state")
}

test "the chart's own tag is always true, and that of a state that's never entered never is"
    with scenarios {
  expect_code("tag_always_or_never_true", warnings: ["5: warning: `Service` is never entered"])
}

test "`tag` is still a name, and a tag may be repeated or share its name" with scenarios {
  expect_code("tag_as_a_name")
}

test "the table doesn't show tags" with scenarios {
  text = `
    chart door {
      state Shut { tag safe; on push -> Open / chime }
      state Open { tag draughty; on pull -> Shut }
    }
    `

  expect_rows(text, ["    0  Shut (2)", "    1  Open (3)"])
}

test "a tag with no name is refused" with scenarios {
  text = `
    chart oven {
      state Cold { on heat -> Hot }
      state Hot { tag; on cool -> Cold }
    }
    `

  expect_refusal(text, "3:18: error: expected a tag's name")
}
