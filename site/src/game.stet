// A season of breeding. This is the only file that has both the book and the rabbits themselves.
import json { Json }
import random { Rng }
import ./book { Birth, Book, Coat, Pair, Rabbit, RabbitId, Reading, Sex }
import ./names
import ./nature { Body }
import ./plan { Plan }

pub type Seed = u32
pub type Refusal = not_in_shed | no_time_left | unfit_plan

pub data Truth { inherited_mm: Int, nursery_mm: Int }

pub type Game { pub readonly seed: Seed, pub readonly herd: Book, bodies: List<Body> }
  claim @bodies.size == @herd.rabbits.size
  // Nothing that the breeder does changes an entry in the book, or a rabbit that's been born.
  claim every method { book.is_continuation(old @herd, @herd) }
  claim every method { @bodies[..old @bodies.size] == old @bodies }
  // A reading gets into the book only by being taken.
  claim every method except [measure] { @herd.readings == old @herd.readings }

pub Game is Json

// The breeder starts with three pairs, each with a litter already in the nest.
pub fn Game.new(seed: Seed) -> Game {
  var game = Game { seed, herd: Book(), bodies: [] }
  var rng = game.luck_of_births()
  for i, name in names.founders {
    game.add_founder(name, if i % 2 == 0 { :doe } else { :buck }, Coat.all[i], edit rng)
  }

  for i in 0..plan.pair_count {
    game.add_litter(Pair { doe: 2 * i, buck: 2 * i + 1 }, i, edit rng)
  }

  game
}

pub fn Game.measure(edit self, id: RabbitId) -> Reading {
  claim succeeds == (old @herd.is_resident(id, old @herd.week) and old @herd.readings_left() > 0)
  claim identical(@bodies, old @bodies) and identical(@herd.rabbits, old @herd.rabbits)
  claim @seed == old @seed and @herd.week == old @herd.week
  claim identical(@luck_of_births(), old @luck_of_births())
  claim if succeeds { @herd.readings == old @herd.readings + [result] }
  claim if succeeds { result.rabbit == id and result.week == @herd.week }

  // What goes in the book is what the tape said, however unlikely.
  claim if succeeds {
    (result.mm, result.wriggle) == @bodies[id].measure(old @luck_of_tape())
  }

  claim if fails { identical(self, old self) }

  if not @herd.is_resident(id, @herd.week) { fail Refusal.not_in_shed }
  if @herd.readings_left() <= 0 { fail Refusal.no_time_left }
  (mm, wriggle) = @bodies[id].measure(@luck_of_tape())
  reading = Reading { rabbit: id, week: @herd.week, mm, wriggle }
  @herd.record(reading)
  reading
}

pub fn Game.breed(edit self, chosen: Plan) {
  claim succeeds == old @allows(chosen)
  claim if succeeds { @herd.week == old @herd.week + 1 } else { identical(self, old self) }

  if not @allows(chosen) { fail Refusal.unfit_plan }
  @herd.turn_page()
  var rng = @luck_of_births()
  for i, parents in chosen.pairs() { @add_litter(parents, i, edit rng) }
}

// What each rabbit really was, by id.
pub fn Game.truths(self) -> List<Truth>? {
  claim (result is none) == (@herd.week <= 10)

  if not @herd.is_closed() { return none }
  @bodies.map(body => Truth { inherited_mm: body.inherited_mm(), nursery_mm: body.nursery_mm })
}

fn Game.allows(self, chosen: Plan) -> Bool {
  not @herd.is_closed() and chosen.is_full() and chosen.suits(@herd)
}

// Births and wriggles draw on separate streams, so measuring can't change even an unborn rabbit.
fn Game.luck_of_births(self) -> Rng { random.stream(@seed, 2 * @herd.week) }
fn Game.luck_of_tape(self) -> Rng { random.stream(@seed, 2 * @herd.readings.size + 1) }

fn Game.add_founder(edit self, name: Str, sex: Sex, coat: Coat, edit rng: Rng) {
  @add(Rabbit { name, sex, coat, birth: none }, nature.founder(edit rng))
}

fn Game.add_litter(edit self, parents: Pair, shelf: Int, edit rng: Rng) {
  birth = Birth { week: @herd.week, parents }
  theme = (Int(@seed) + @herd.week * plan.pair_count + shelf) % names.litters.size
  warmth = nature.nursery_warmth(edit rng)
  for i, name in names.litters[theme] {
    sex: Sex = if i < 2 { :doe } else { :buck }
    body = nature.kit_of(@bodies[parents.doe], @bodies[parents.buck], warmth, edit rng)
    @add(Rabbit { name, sex, coat: @coat_of_kit(parents, edit rng), birth }, body)
  }
}

// Coats say nothing about ears. One kit in three is a throwback, which keeps the shed colorful.
fn Game.coat_of_kit(self, parents: Pair, edit rng: Rng) -> Coat {
  match rng.below(3) {
    0 => @herd.rabbits[parents.doe].coat
    1 => @herd.rabbits[parents.buck].coat
    else => Coat.all[rng.below(Coat.all.size)]
  }
}

fn Game.add(edit self, rabbit: Rabbit, take body: Body) {
  require rabbit.has_parents_before(@bodies.size)

  @herd.enter(rabbit)
  @bodies.push(body)
}
