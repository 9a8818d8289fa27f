// Copying a link, opening one, and going Back and Forward among them.
import test_tabs { css, open_blank_tab, open_tab, wait }
import ./helpers { FakeSpeaker, friends_link, has_slab_at, make_tune, other_tunes, slab_count }
import ./session { expect_agreement }
import ./speaker { Speaker }

with test_tabs, Speaker = FakeSpeaker {}

test "a copied link opens the same tune in another browser" {
  tab = open_tab("/")
  tab.click("Camel 1, rear slab 2")
  tab.click("Copy link")
  expect (tab.copied() else "").ends_with("/#31-dusk-100-b-104-10-88-a-504-1-44")
  expect tab.texts(css(".toast")).size == 1
  friend = open_tab(tab.address(), browser: "friend")
  expect slab_count(friend) == 15 and has_slab_at(friend, 80, 262)
}

test "copying a link doesn't end the arrival" {
  expect_agreement([:arrive_or_call_back, :copy_link])
}

test "a copied link gives the warning wherever it's cut, and opens whole, as the older form does" {
  set_time_limit(120s)
  tab = open_tab("/")
  tab.set_frame_rate(1)
  tab.click("Copy link")
  link = tab.address()
  expect (tab.copied() else "").ends_with(link)
  make_tune(tab)
  for size in 3..link.size {
    wait(6s)
    expect tab.count(css(".toast")) == 0
    tab.visit(link.first_bytes(size))
    expect slab_count(tab) == 8 and other_tunes(tab).is_empty()
    expect tab.has_text(css(".toast"), "It may have been cut short.")
  }

  for whole in [link, "/#dusk-100-9-104-10-88-a-504-1-44"] {
    tab.visit(whole)
    expect slab_count(tab) == 14
    tab.click("Undo")
    expect slab_count(tab) == 8
  }
}

test "a damaged link is explained, and damaged storage gives the opening tune" {
  tab = open_blank_tab()
  tab.store(:local, "tune", "sand")
  tab.visit("/#dusk-100-9")
  expect slab_count(tab) == 14 and tab.has_text(css(".toast"), "That link has no tune")
}

test "Back from a friend's link shows your own tune" {
  tab = open_tab("/")
  tab.click("Camel 1, rear slab 2")
  tab.visit(friends_link)
  tab.back()
  expect slab_count(tab) == 15
}

test "however you move among links, a tab shows what a fresh one at its address would" {
  tab = open_tab("/")
  tab.type("Tempo", "70")
  for link in [friends_link, "/#noon-90-7-0-0-0-0-0-0-0"] { tab.visit(link) }

  // Each round starts from the middle one of the three addresses.
  tab.back()
  for _ in 0..2 {
    goes_back = each(true, false)
    for is_back in [goes_back, not goes_back] {
      if is_back { tab.back() } else { tab.forward() }
      expect tab.value("Tempo") == open_tab(tab.address()).value("Tempo")
    }
  }
}
