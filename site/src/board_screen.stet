// The first screen, which lists the complaints.
import icons { Icon }
import locale
import extra/data_table/pagination { Pagination }
import widgets/tabs
import ../../share/complaints { Topic, removed_title }
import ../../src/account
import ../../src/board { Filter, Listing, Order, Shelf, Summary }
import ../../src/tower { Outline }
import ./board_guide { BoardGuide }
import ./byline_mark { BylineMark }
import ./layout { Shell }
import ./status { ComplaintBadge, DeadlineFacts }

view BoardScreen(
  edit shelf: Shelf = :unresolved,
  edit search: Text = "",
  edit topic: Topic? = none,
  edit order: Order = :latest,
  edit page: Int = 1,
) at "/" in Shell {
  live listing = await Server.board.list(Filter {
    shelf: @shelf,
    search: @search,
    topic: @topic,
    order: @order,
    page: @page,
  })

  live me = await Server.account.me()
  live outline = await Server.tower.outline()
  live homes = await Server.tower.homes()
  live agreement = await Server.tower.agreement()

  <title>"The board"</title>
  <header>
    <hgroup>
      <h1>"The board"</h1>
      <p>"What's wrong in the tower, from the people who live with it."</p>
    </hgroup>
    if @me.is_neighbor {
      <a class="button primary" href="/write"><Icon name={icons.pen_line}/>"Write a complaint"</a>
    }
  </header>
  <div class="with-aside">
    <div class="stack">
      <tabs.Tabs
        id="shelves"
        aria-label="Which complaints"
        items={Shelf.all}
        selected={@shelf}
        on.select={(@shelf, @page) = (value, 1)}
      >
        view label(choice) {
          match choice {
            :unresolved => "Unresolved {@listing.unresolved_count}"
            :overdue => "Overdue {@listing.overdue_count}"
            :closed => "Closed {@listing.closed_count}"
          }
        }
      </tabs.Tabs>
      <Filters
        search={edit @search}
        topic={edit @topic}
        order={edit @order}
        offers_order={@shelf is not :overdue}
        on.change={@page = 1}
      />
      <tabs.Panel id="shelves" class="stack">
        <Complaints
          listing={@listing}
          outline={@outline}
          is_filtered={not @search.is_blank() or @topic is not none}
        />
        if @listing.page_count > 1 {
          <Pagination
            page={@listing.page}
            page_count={@listing.page_count}
            on.change={@page = value}
          />
        }
      </tabs.Panel>
    </div>
    <BoardGuide homes={@homes} needed={@agreement.households} is_steward={@me.is_steward}/>
  </div>
}

view Filters(
  edit search: Text,
  edit topic: Topic?,
  edit order: Order,
  offers_order: Bool,
  on.change,
) {
  <div class="filters row">
    <input
      type="search"
      aria-label="Search"
      placeholder="Search complaints"
      value={edit @search}
      on.input={on.change()}
    />
    <select aria-label="Topic" value={edit @topic} on.change={on.change()}>
      <option value="">"Every topic"</option>
      for choice in Topic.all { <option value={choice.name}>{choice.label}</option> }
    </select>
    if offers_order {
      <select aria-label="Order" value={edit @order} on.change={on.change()}>
        <option value="latest">"Latest first"</option>
        <option value="support">"Most supported"</option>
      </select>
    }
  </div>
}

view Complaints(listing: Listing, outline: Outline, is_filtered: Bool) {
  if listing.complaints.is_empty() {
    <p class="empty">
      if is_filtered { "No complaint matches that." } else { "There are no complaints here." }
    </p>
  }
  <ul class="complaints">
    for complaint in listing.complaints { <ComplaintRow complaint={complaint} outline={outline}/> }
  </ul>
}

view ComplaintRow(complaint: Summary, outline: Outline) {
  <li class="card">
    <BylineMark byline={complaint.byline} outline={outline}/>
    <div class="gist">
      <h2><a href="/complaints/{complaint.number}">{complaint.title else removed_title}</a></h2>
      <p class="excerpt">
        <em class="byline">
          "A neighbor {complaint.byline.whereabouts()}{if complaint.title is none { "." } else { " writes:" }}"
        </em>
        " {complaint.excerpt}"
      </p>
      <p class="facts muted">
        <ComplaintBadge
          status={complaint.status}
          same_as={complaint.same_as}
          is_removed={complaint.title is none}
        />
        <span>"No. {complaint.number}"</span>
        <span>{complaint.topic.label}</span>
        <span>{complaint.replies.with_noun("reply", "replies")}</span>
        <span>{locale.date(complaint.active_on)}</span>
        <DeadlineFacts due={complaint.due}/>
      </p>
    </div>
    if complaint.same_as is none {
      total = complaint.support_total
      <p class="tally" class.unsupported={total == 0}>
        <strong>{total}</strong>
        {if total == 1 { " household in support" } else { " households in support" }}
      </p>
    }
  </li>
}
