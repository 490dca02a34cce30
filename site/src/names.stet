// Littermates are named on one theme, which makes a family easy to spot in a list.

pub const founders: List<Text> = ["Agnes", "Albert", "Mabel", "Monty", "Winnie", "Walter"]

// Each has two does and then two bucks. A season uses every theme once.
pub const litters: List<List<Text>> = [
  ["Rosemary", "Sorrel", "Basil", "Dill"],
  ["Brie", "Ricotta", "Stilton", "Cheddar"],
  ["Misty", "Breeze", "Thunder", "Squall"],
  ["Pearl", "Opal", "Jasper", "Garnet"],
  ["Viola", "Harp", "Banjo", "Oboe"],
  ["Trifle", "Pavlova", "Crumble", "Strudel"],
  ["Willow", "Hazel", "Alder", "Rowan"],
  ["Luna", "Venus", "Comet", "Pluto"],
  ["Velvet", "Chiffon", "Tweed", "Denim"],
  ["Wren", "Linnet", "Puffin", "Heron"],
  ["Penne", "Ravioli", "Orzo", "Gnocchi"],
  ["Poppy", "Daisy", "Thistle", "Teasel"],
  ["Polka", "Rumba", "Tango", "Foxtrot"],
  ["Saffron", "Nutmeg", "Pepper", "Clove"],
  ["Ribbon", "Thimble", "Bobbin", "Button"],
  ["Cherry", "Peach", "Damson", "Quince"],
  ["Dinghy", "Gondola", "Clipper", "Tug"],
  ["Scarlet", "Amber", "Indigo", "Cobalt"],
  ["Brioche", "Muffin", "Bagel", "Crumpet"],
  ["Skye", "Iona", "Lundy", "Orkney"],
  ["Comma", "Tilde", "Dash", "Hyphen"],
  ["Toffee", "Truffle", "Fudge", "Humbug"],
  ["Coral", "Cowrie", "Winkle", "Limpet"],
  ["Jasmine", "Matcha", "Assam", "Oolong"],
  ["Bonnet", "Beret", "Trilby", "Bowler"],
  ["Radish", "Endive", "Turnip", "Parsnip"],
  ["Juliet", "Portia", "Hamlet", "Puck"],
  ["Almond", "Pecan", "Walnut", "Conker"],
  ["Penny", "Guinea", "Florin", "Shilling"],
  ["Minnow", "Guppy", "Kipper", "Sprat"],
  ["Duchess", "Empress", "Baron", "Earl"],
  ["Sonnet", "Haiku", "Ballad", "Limerick"],
  ["Olive", "Caper", "Gherkin", "Chutney"],
]

// A seller's family has a mother, a father, two does and two bucks. A season uses each of these
// once too.
pub const sellers: List<List<Text>> = [
  ["Hera", "Zeus", "Athena", "Iris", "Apollo", "Hermes"],
  ["Severn", "Thames", "Avon", "Tamar", "Humber", "Trent"],
  ["Morgana", "Arthur", "Enid", "Elaine", "Gawain", "Merlin"],
  ["Frida", "Monet", "Berthe", "Georgia", "Turner", "Vermeer"],
  ["Vienna", "Lisbon", "Verona", "Geneva", "Oslo", "Dublin"],
  ["Clara", "Handel", "Ethel", "Imogen", "Mozart", "Chopin"],
]
