# Bringing Back the Reef

A reef restoration game for the terminal, played a line at a time. You have one boat, five dives before each summer, and twenty warming summers to get 70% of the rock under living coral.

Each coral lives on a shifting mix of three algae. Gold grows it fastest and is the first that heat drives out. Rust is hardy and feeds it poorly, and tan is in between. A coral that survives bleaching comes back hardier and slower, until cool years let gold creep back in.

## Playing

    stet build
    tmp/main --seed 1

Leave out `--seed` for a new reef and new weather. With seed 1, a first turn could be:

    list
    cut C4 15; plant D6
    cut H2; plant E3
    clear B4 D4 C5
    next
    history D6

`next` lets a year pass and prints the map. There, `G52+` is a gold colony of size 52 that grew, `t30-` is a pale tan one that shrank, and `W` is bleached white. `help` explains the rest, and `quit` leaves. Games aren't saved.

## What's proved

- A fragment starts with its parent's mix of algae, and still has it when it's planted. The parent shrinks by exactly the fragment's size.
- Cutting, planting and clearing never change the total amount of coral.
- A patch has room for one colony, by its type. Planting works only on bare rock, and no dive removes or replaces a colony.
- A surviving colony's algae after a year follow from its own mix, its own recent heat and its zone's water alone.
- A kind of algae that feeds coral better bears less heat. A week that's too hot for a kind always drives some of it out, and a week that every kind bears never pales a healthy coral.
- A game has at most twenty summers, with at most five dives before each. A refused order changes nothing, and the way to the next summer is never barred.

## What's only tested

Hardier algae filling a bleached coral, how heat builds and fades, growth, starvation, seaweed and weather are tested. So are reading commands and all that's printed, including the map and the histories.

Scripted teams play whole games to test the balance. A simple team reaches the goal on some seeds by matching algae to depth, and falls short with only gold or only rust. But matching isn't needed to win: on the seeds 0 to 39, a more careful team reaches the goal 15 times by cutting only gold colonies, and 9 times by cutting only rust. Better play can beat those figures.

The ranges of numbers, such as a mix never overfilling its coral, are checked at run time wherever the compiler doesn't prove them. It isn't proved that the game never panics.
