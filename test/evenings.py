"""Saved evenings for the scripts to open. Each is given the player's words."""

DOT = ["cafe", "waking", "black", "busy"]
LONG_TAGS = ["fairground", "storytelling", "purple", "mysterious"]

# These are `three_courses` and `longest_evening()` in helpers.tests. The second uses up the whole
# menu against Dot, so it has every word and every tag.
THREE_COURSES = "beach, pancake, moon, owl, chess, cat, dog, horse, cow, pig, sheep"
WHOLE_MENU = (
    "yoga, wolf, wizard, wine, window, wind, whale, wedding, wave, watermelon, waterfall, water, "
    "volcano, violin, video game, unicorn, umbrella, turtle, tulip, trumpet, trophy, treasure, "
    "train, tractor, top hat, toothbrush, tomato, tiger, theater, tent, tennis, television, "
    "telescope, teddy bear, taxi, tango, taco, sword, swimsuit, swan, sushi, sunset, sunglasses, "
    "sunflower, sun, suitcase, strawberry, storm, statue, star, squirrel, spoon, sponge, "
    "spaghetti, soup, socks, soccer, soap, snowman, snorkel, snake, snail, sloth, sled, "
    "skyscraper, skiing, skateboard, ship, sheep, shark, seashell, seagull, scorpion, scissors, "
    "scarf, satellite, sandwich, sandcastle, sandals, salt, salad, rose, rooster, rock, robot, "
    "ring, rice, reindeer, radio, rabbit, pyramid, puzzle, pumpkin, princess, present, pottery, "
    "potion, pool, polar bear, planet, pineapple, pig, pie, photograph, pencil, peanut, peach, "
    "party, pajamas, painting, otter, oasis, night, mushroom, museum, movie, mouse, motorcycle, "
    "monkey, mittens, mirror, milkshake, milk, map, love letter, lollipop, lipstick, lightning, "
    "lemonade, lemon, lamp, lake, ladybug, ladder, knight, kiss, key, hourglass, hot dog, horse, "
    "honey, hammer, guitar, goat, giraffe, frog, fox, fog, flashlight, ferris wheel, duck, drum, "
    "dove, crown, compass, cherry, cave, carousel, cactus, butter, boxing")


def drinks(said, enthusiasms=DOT):
    return dict(partner="dot", enthusiasms=enthusiasms, said=said.split(", "), is_over=True)


def dinner(said, enthusiasms=DOT):
    return dict(drinks(said, enthusiasms), plan="dinner", stage="over", guess=LONG_TAGS)
