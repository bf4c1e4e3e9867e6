// An exchange encodes a batch of bid requests, and a bidder reads just the fields that it needs.

import bidbatch { Batch, Builder }

// Both sides agree on the fields and their order.
type Field = id | site | format | blocked_categories | deal

fn exchange() -> List<u8> {
  news = "https://news.example/sport/football"
  games = "https://games.example/puzzles/daily"

  var builder = Builder.new(u16(Field.all.size))
  builder.add(["r1", news, "300x250", "gambling,alcohol", "spring-sale"])
  builder.add(["r2", games, "320x50", "dating,politics", none])
  builder.add(["r3", news, "300x250", "gambling,alcohol", "spring-sale"])
  builder.add(["r4", news, "300x250", "gambling,alcohol", none])
  builder.add(["r5", games, "320x50", "dating,politics", none])
  builder.add(["r6", news, "728x90", "gambling,alcohol", "spring-sale"])
  builder.encode()
}

fn bidder(bytes: [u8]) {
  batch = Batch.open(bytes)
  Console.print(
    "{batch.record_count} requests and {batch.template_count} templates in {bytes.size} bytes"
  )
  for record in 0..batch.record_count {
    if batch.get(record, Int(Field.format)) != "300x250".bytes { continue }
    id = batch.get(record, Int(Field.id)) else continue
    match batch.get(record, Int(Field.deal)) {
      some(deal) => Console.print("bid on {id.utf8_lossy()} under deal {deal.utf8_lossy()}")
      none => Console.print("bid on {id.utf8_lossy()} in the open auction")
    }
  }
}

fn main() { bidder(exchange()) }
