// What a request's screen and an invoice's share. Each fills in the slots.
import ../../src/access { Obstacle }
import ../../src/deciding { Case }
import ../../src/referral { Referral }
import ../../src/review { Review }
import ./badges { DisabledAskerBadge }
import ./lookalike_alert { LookalikeAlert }
import ./notes_card { NotesCard }
import ./tally_card { Subject, TallyCard }
import ./words

pub view ReviewLayout(
  review: Review,
  subject: Subject,
  heading: Str,
  is_asker_disabled: Bool,
  byline: view(),
  history: view(),      // what has become of it
  choices: view(Case),  // drawn if it's waiting, and the reader may decide it
  under_tally: view(),
) {
  live request = review.request

  <title>{heading}</title>
  <header>
    <hgroup>
      <h1>{heading}</h1>
      <p class="row">
        byline()
        if subject.is_waiting and is_asker_disabled { <DisabledAskerBadge/> }
      </p>
    </hgroup>
  </header>
  <p class="reason">{@request.reason}</p>
  if subject.is_waiting {
    for lookalike in review.lookalikes {
      <LookalikeAlert supplier={@request.supplier} lookalike={lookalike}/>
    }
  }
  <div class="panels">
    if review.tally is some(tally) {
      names = review.lookalikes.map(it => it.name).join(" and ")
      <div class="stack">
        <TallyCard
          request={@request}
          subject={subject}
          tally={tally}
          with_lookalikes={review.with_lookalikes}
          notes={review.earlier_notes}
          reasons={words.reasons(review.referral, tally.case, names)}
        />
        under_tally()
      </div>
    }
    <div class="stack">
      <div class="card stack decision" tabindex="-1">
        <h2>"Decision"</h2>
        history()
        if subject.is_waiting and review.tally is some(tally) {
          if review.obstacle is some(obstacle) {
            <ObstacleNotice obstacle={obstacle} case={tally.case} referral={review.referral}/>
          } else {
            choices(tally.case)
          }
        }
      </div>
      if review.notes is some(written) { <NotesCard request={@request} written={written}/> }
    </div>
  </div>
}

view ObstacleNotice(obstacle: Obstacle, case: Case, referral: Referral) {
  <p>{obstacle.message}</p>
  if obstacle is :own_request and case.total > case.limit {
    <p class="muted">"It's over the limit, so that has to be a finance director."</p>
  } else if obstacle is :own_request and referral != Referral {} {
    <p class="muted">"That has to be a finance director."</p>
  }
}
