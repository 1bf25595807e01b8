import test_tabs { css }
import server/scenarios { TestClient, wait }
import ./jobs { drafted, posted }
import ./main { play }
import ./profiles { homeowner }

// Lines are numbered from 1, as they are on the page.
pub fn line_at(owner: TestClient, id: Str, number: Int) -> Line {
  copy owner.send(Server.jobs.one(id)).lines[number - 1]
}

pub fn reword_line(owner: TestClient, id: Str, number: Int, wording: Wording) {
  line = line_at(owner, id, number)
  _ = owner.send(Server.lines.reword(id, line.id, Edit.of(line.wording, wording)))
}

pub fn remove_line(owner: TestClient, id: Str, number: Int) {
  owner.send(Server.lines.remove(id, Seen.of(line_at(owner, id, number))))
}

pub fn wordings_of(owner: TestClient, id: Str) -> List<Text> {
  owner.send(Server.jobs.one(id)).lines.map(line => "{line.wording}")
}

test "lines are trimmed, reworded, moved and removed" with scenarios {
  play(() => {
    ann = homeowner("Ann")
    id = posted(ann, wordings: [" A\n", "B", "C"])
    reword_line(ann, id, 2, "D ")
    ann.send(Server.lines.move(id, line_at(ann, id, 1).id, line_at(ann, id, 3).id))
    expect wordings_of(ann, id) == ["D", "A", "C"]
    ann.send(Server.lines.move(id, line_at(ann, id, 1).id, none))
    remove_line(ann, id, 2)
    expect wordings_of(ann, id) == ["A", "D"]
  })
}

test "a screen that's behind can't overwrite or remove newer wording" with scenarios {
  play(() => {
    ann = homeowner("Ann")
    id = posted(ann)
    shown = line_at(ann, id, 1)
    rewording = Server.lines.reword(id, shown.id, Edit.of(shown.wording, "Keep the tile"))
    reword_line(ann, id, 1, "Remove all the tile")
    expect ann.send(rewording) fails e and e.code == "changed_elsewhere"
    expect ann.send(Server.lines.remove(id, Seen.of(shown))) fails e
      and e.code == "changed_elsewhere"
    remove_line(ann, id, 1)
    expect ann.send(rewording) fails e and e.message == "That line has been removed from the job."
  })
}

test "a posted job has from 1 to 40 lines" with scenarios {
  play(() => {
    ann = homeowner("Ann")
    remove_line(ann, drafted(ann, wordings: ["A"]), 1)
    id = posted(ann, wordings: ["A"])
    expect remove_line(ann, id, 1) fails e and e.message.contains("needs at least one line")
    for number in 2..=40 { _ = ann.send(Server.lines.add(id, "Line {number}")) }
    expect ann.send(Server.lines.add(id, "More")) fails e and e.message.contains("up to 40 lines")
  })
}

// ## Through the page

test "a homeowner rewords, reorders and removes lines" with scenarios, test_tabs {
  play(() => {
    ann = homeowner("Ann")
    id = posted(ann)
    tab = ann.open_tab("/jobs/{id}")
    tab.click("Reword line 2")
    tab.type("Wording", " ")
    tab.click("Save wording")
    expect tab.is_visible("Describe the work in up to 400 characters.")
    tab.type("Wording", "Cap the drain")
    tab.click("Save wording")
    tab.click("Remove line 1")
    tab.click("Remove it")
    expect tab.texts(css(".wording")) == ["Cap the drain", "Lay new tile"]

    tab.click(css(".lines > li:first-child > button"))
    tab.press("down")
    tab.press("enter")
    expect tab.texts(css(".line-number, .wording")) == ["1", "Lay new tile", "2", "Cap the drain"]
    expect wordings_of(ann, id) == ["Lay new tile", "Cap the drain"]
  })
}

test "a line is added once, whatever the network does" with scenarios, test_tabs {
  play(() => {
    ann = homeowner("Ann")
    id = posted(ann, wordings: ["Tile"])
    tab = ann.open_tab("/jobs/{id}")
    tab.type("New line", "Paint")
    tab.set_network(each(:lost_request(1), :lost_reply(1), :repeat(5s)))
    tab.click("Add line")
    wait(45s)
    expect wordings_of(ann, id) == ["Tile", "Paint"] and tab.value("New line") == ""
  })
}
