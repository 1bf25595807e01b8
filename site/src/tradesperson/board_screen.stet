// The open jobs, for a tradesperson to search.
import icons { Icon }
import /share/profile { Trade }
import /src/board { Search }
import ../layout { Shell }
import ./listings { Listings }

view BoardScreen(
  edit search: Search = "",
  edit trade: Trade? = none,
  edit before: Text? = none,
) at "/board" in Shell {
  live page = await Server.board.open_jobs(@search, @trade, @before)

  <title>"Job board"</title>
  <h1>"Job board"</h1>
  <div class="filters">
    <input
      type="search"
      aria-label="Search"
      placeholder="Search by work or area"
      maxlength="100"
      value={edit @search}
      on.input={@before = none}
    />
    <select aria-label="Kind of work" value={edit @trade} on.change={@before = none}>
      <option value="">"Any kind of work"</option>
      for choice in Trade.all { <option value={choice.name}>{choice.label}</option> }
    </select>
  </div>
  if @page.listings.is_empty() {
    <div class="empty">
      <Icon name={icons.search}/>
      <p>
        if @search.is_blank() and @trade is none {
          "There are no open jobs right now."
        } else {
          "No open job matches that."
        }
      </p>
    </div>
  } else {
    <Listings listings={@page.listings}/>
  }
  <div class="row pages">
    if @before is not none { <button on.click={@before = none}>"Newest jobs"</button> }
    if @page.next is some(next) {
      <button class="end" on.click={@before = next}>"Older jobs"</button>
    }
  </div>
}
