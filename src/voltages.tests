// These tests type voltages into the real main, and look at what it saves and opens.
import server/scenarios
import ./driver { down, left }
import ./machine { press, quit, screen, start }
import ./main

test "a voltage stays with its material, through deleting, renaming and opening again"
    with scenarios {
  scenarios.run(main.main, autostart: false, () => {
    first = start("")
    press(first, "\tnGlass\r", "none")
    first.type_text("v0\r\t{down}{down}d\t\t{left.repeat(3)}xrOther\r")
    expect quit(first) == 0

    second = start("")
    press(second, "\t", "Germanium")
    rows = screen(second).lines().map(line => line.words().list().join(" "))
    expect rows[1] == "Band, nm Light Perovskite Silicon Other Germanium Glass"
    expect rows[2] == "Voltage 1 V 0.62 V 0.95 V 0.22 V 0 V"
  })
}
