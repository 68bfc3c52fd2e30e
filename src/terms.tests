import server/scenarios
import ./business { Business, Extras, set_business }
import ./dog_page
import ./main { play }
import ./visits { with_biscuit }

with scenarios

test "only the groomer sets a dog's price, and its owner is quoted that with each extra" {
  play(() => {
    (gail, ann, id) = with_biscuit([])
    expect ann.send(Server.terms.set_price(id, Edit.of(none, 1))) fails e
      and e.message == "Only a groomer can set a price."

    set_business(gail, Business { extras: Extras { fluffy: 20 } })
    _ = gail.send(Server.terms.set_price(id, Edit.of(none, 60)))
    expect ann.send(Server.dog_page.get(id)).offers.filter_map(it => it.price)
      == [60, 60, 60, 60, 80]
  })
}
