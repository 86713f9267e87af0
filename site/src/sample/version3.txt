# The button that starts a new game.
menu.new_game [16] = Set sail
menu.settings [16] = Options
menu.quit [24] = Save and quit
hud.fare [24] = Fare: %d coins
hud.night [24] = Night {n} of {total}
# The heron is old, and very polite.
heron.hello = Good evening, {player}. Room for {count} more?
otter.lost = I lost my {item} near {place}.
# The otter is a child, and talks like one.
otter.found = You found it! Thanks, {player}!
moth.hello = Is that lantern for me?
tip.lantern = Tap {button} to light the lantern.
tip.fog [36] = Ring the bell in thick fog.
shop.sold [12] = Sold out
end.summary = You carried <b>{count}</b> passengers home.
