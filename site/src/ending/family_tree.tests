import test_tabs { BrowserTab, css }
import ../helpers { history_until, idle_until, new_tab, put_save }
import ../rules/helpers as players
import ../rules/inventions { Invention }
import ../rules/web { Seed }

with test_tabs

test "the mark of the magnet's copier is clear of the wire's name" {
  tab = idle_until(1871, wire: :publish, seed: 11)
  credit = tab.bounding_box(css("[aria-label='Trace Iron magnet'] text", text: "Copied by Thorne"))
  name = tab.bounding_boxes(css("[aria-label='Trace Twitching wire'] text"))
  expect not name.any(line => line.overlaps(credit))
}

// The words of the tree that run into others, or off its side. Only the two lines of one name may
// touch.
fn crowded_words(tab: BrowserTab) -> List<Text> {
  (words, boxes) = (tab.texts(css(".tree text")), tab.bounding_boxes(css(".tree text")))
  tree = tab.bounding_box(css(".tree"))
  var crowded = List<Text>()
  for at, box in boxes {
    if box.x < tree.x or box.x + box.width > tree.x + tree.width { crowded.push(words[at]) }
    for earlier in 0..at {
      both = "{words[earlier]} {words[at]}"
      is_one_name = earlier == at - 1 and Invention.all.any(it => it.label == both)
      if box.overlaps(boxes[earlier]) and not is_one_name { crowded.push(both) }
    }
  }

  crowded
}

test "no words overlap in the family tree, in any of these endings" {
  set_time_limit(120s)
  style = each(players.Style.all)
  tab = new_tab()
  var crowded = List<Text>()

  // A secretive player has the most copies. In town 11 the wire's is just beside the Spur wheel,
  // and in towns 17 and 29 two copied ideas of one branch are only three years apart. In town 81
  // a shrewd player's large copied idea is just under a year's mark.
  seeds: List<Seed> = [1, 2, 3, 4, 7, 11, 12, 17, 29, 81]
  for seed in seeds {
    put_save(tab, history_until(1871, style, seed: seed))
    expect tab.is_visible("Town number {seed}")
    crowded.extend(crowded_words(tab))
  }

  expect crowded == []
}
