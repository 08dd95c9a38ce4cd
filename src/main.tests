// Loads random histories into the server, and compares its reports with the plain model's.
import json
import keys { KeyChecks }
import random
import server/scenarios { Reply, TestClient, day }
import ./corrections { Correction, correct, try_chart }
import ./histories { History, Shoe, misfits, month_of, size_name }
import ./plain_model { Survey, advice_from, by_from, rate, survey_of }
import ./random_histories { random_chart, random_history }
import ./scenes { admin, sell, send_back, with_catalog }

with scenarios, Keys, KeyChecks = scenes.fake_keys()

fn expect_row(reply: Reply, row: Int, shoes: [Shoe], today: Int) {
  closed = shoes.filter(shoe => shoe.last_day < today)
  given = closed.filter_map(shoe => shoe.reason)
  expect reply.int_at("items.{row}.sold") == closed.size
  expect reply.int_at("items.{row}.returned") == given.size
  expect reply.json_at("items.{row}.rate") == rate(given.size, closed.size)
  expect reply.int_at("items.{row}.open") == shoes.size - closed.size

  var by_reason = Map<Text, Int>()
  for reason in given { by_reason.increment(reason) }
  expect json.decode<Map<Text, Int>>(reply.json_at("items.{row}.reasons")) == by_reason
}

fn expect_months(reader: TestClient, query: Str, shoes: [Shoe], today: Int) {
  reply = reader.get("/rates/by-month?{query}")
  months = Set.of(shoes.map(shoe => month_of(shoe.sold))).keys().sorted()
  expect reply.int_at("items.size") == months.size
  for row, month in months {
    expect reply.text_at("items.{row}.month") == month
    expect_row(reply, row, shoes.filter(shoe => month_of(shoe.sold) == month), today)
  }
}

fn expect_advice(reply: Reply, survey: Survey) {
  for kind in ["runs_small", "true_to_size", "runs_large"] {
    expect reply.int_at("votes.{kind}") == survey.votes.count(each => each.kind == kind)
  }

  expect reply.int_at("kept_as_ordered") == survey.kept_as_ordered
  expect json.decode<Text?>(reply.json_at("advice")) == advice_from(survey)
  expect reply.json_at("by") == by_from(survey)
  for reason in misfits {
    expect reply.int_at("sent_back.{reason}") == survey.sent_back.count(each => each == reason)
  }
}

// Someone who reads reports. Staff and merchandisers have no `supplier`.
data Viewer { client: TestClient, supplier: Text? = none }

fn add_viewers() -> List<Viewer> {
  suppliers = ["acme", "zenith"].map(name => Viewer {
    client: scenes.add_account(name, "supplier"),
    supplier: name,
  })

  suppliers
    + [Viewer { client: admin() }, Viewer { client: scenes.add_account("mia", "merchandiser") }]
}

fn expect_reports(history: History, viewer: Viewer, today: Int) {
  reader = viewer.client
  seen =
    history.listings.filter(each => viewer.supplier is none or viewer.supplier == each.supplier)
  all = history.shoes.filter(shoe => seen.any(each => each.model == shoe.model))
  expect_months(reader, "", all, today)

  (by_model, advice_list) = (reader.get("/rates/by-model"), reader.get("/advice"))
  expect by_model.int_at("items.size") == seen.size
    and advice_list.int_at("items.size") == seen.size
  for row, listing in seen {
    model = listing.model
    shoes = all.filter(shoe => shoe.model == model)
    expect by_model.text_at("items.{row}.model") == model
    expect_row(by_model, row, shoes, today)
    expect_months(reader, "model={model}&size=US%208", shoes.filter(shoe => shoe.size == 41), today)

    advice = reader.get("/advice/{model}")
    expect_advice(advice, survey_of(history, listing, today))
    expect advice_list.json_at("items.{row}") == advice.body
    expect_advice(
      reader.get("/advice/{model}?from=2026-12&to=2027-01"),
      survey_of(history, listing, today, from: "2026-12", to: "2027-01"),
    )

    by_size = reader.get("/rates/by-size?model={model}&from=2027-01&to=2027-01")
    expect by_size.int_at("items.size") == history.chart_of(listing).size
    for i, halves in history.chart_of(listing).map(each => each.halves) {
      expect by_size.text_at("items.{i}.size") == size_name(halves)
      wanted = shoes.filter(shoe => 2 * shoe.size == halves and month_of(shoe.sold) == "2027-01")
      expect_row(by_size, i, wanted, today)
    }
  }

  for hidden in history.listings.filter(each => not seen.has(each)) {
    for path in ["/advice/", "/rates/by-size?model=", "/rates/by-month?model="] {
      expect reader.get("{path}{hidden.model}").status() == 404
    }
  }
}

test "the reports agree with a plain model, as windows close" (seed: u64) {
  set_time_limit(120s)
  var rng = random.new(seed)
  history = random_history(edit rng)

  with_catalog(() => {
    viewers = add_viewers()
    sell(history.sales)
    send_back(history.slips)
    for viewer in viewers { expect_reports(history, viewer, 0) }

    scenes.skip(day * 10)
    expect scenes.post_orders(history.sales).int_at("added") == 0
    expect scenes.post_returns(history.slips).int_at("added") == 0
    for viewer in viewers { expect_reports(history, viewer, 10) }
  })
}

// Otherwise the comparison could pass by only ever expecting null.
test "even a few random histories have each kind of advice, none, and some that returns hold back" {
  var given = Set<Text>()
  for seed in 0..8 {
    var rng = random.new(u64(seed))
    history = random_history(edit rng)
    for listing in history.listings {
      survey = survey_of(history, listing, 0)
      by_votes_alone = advice_from(Survey { ..survey, sent_back: [] })
      given.add(advice_from(survey) else if by_votes_alone is none { "none" } else { "held back" })
    }
  }

  expect given.keys().sorted() == ["held back", "none", "size_down", "size_up"]
}

test "the reports agree with a plain model, as mistakes are deleted and the catalog changes" (
  seed: u64,
) {
  set_time_limit(120s)
  var rng = random.new(seed)
  var history = random_history(edit rng)
  var planned = List.filled_by(2 * Correction.all.size, i => Correction.all[i / 2])
  rng.shuffle(edit planned)

  with_catalog(() => {
    viewers = add_viewers()
    sell(history.sales)
    send_back(history.slips)
    try_chart(edit history, "wide", random_chart(edit rng))

    for correction in planned {
      correct(edit history, edit rng, correction)
      expect_reports(history, viewers[rng.below(viewers.size)], 0)
    }

    // By now every window has closed, so a change to a recent order shows in the final figures too.
    scenes.skip(day * 31)
    expect scenes.post_orders(history.sales).int_at("added") == 0
    expect scenes.post_returns(history.slips).int_at("added") == 0
    for viewer in viewers { expect_reports(history, viewer, 31) }
  })
}
