"""A made-up tenancy program, which shows one repair request at a time."""
import curses
import textwrap
import time

# Request, tenant, phone, block, floor, apartment and details.
REQUESTS = [
    ("R-1041", "Mrs Amina Okafor", "020 7946 0112", "Alder House", "3", "12",
     "Kitchen tap drips all night and the cupboard below is soaked. Tenant is at home after 2pm, "
     "please knock loudly."),
    ("R-1042", "Mr José O’Neill", "", "Cedar Court", "1", "4A",
     "Front door won't lock. Block: the one by the car park."),
    ("R-1043", "Ms Ruth Adler", "020 7946 0987", "Birch House", "G", "2",
     "Black mould on the bedroom ceiling and behind the wardrobe, worse since the gutter broke in "
     "November. The extractor fan in the bathroom has stopped too, and the window is painted shut."),
    ("R-1044", "Mr Tom Weir", "020 7946 0345", "Dogwood Lodge", "2", "7", "No hot water."),
]
PROMPT = "N next, P previous, Q quit. Command:"


def show(screen, request):
    number, tenant, phone, block, floor, apartment, details = request
    screen.addstr(2, 2, f"Request no: {number:10}")
    screen.addstr(4, 2, f"Tenant:     {tenant:30} Phone: {phone:16}")
    screen.refresh()

    # The address comes from a slow lookup. Until then, the screen has parts of two requests.
    time.sleep(0.8)
    screen.addstr(6, 2, f"Block:      {block:20} Floor: {floor:4} Apartment: {apartment:5}")
    screen.addstr(8, 2, "Details:")
    lines = textwrap.wrap(details, 60)
    for row in range(4):
        screen.addstr(8 + row, 14, (lines[row] if row < len(lines) else "").ljust(60))


def main(screen):
    screen.timeout(1000)
    screen.addstr(0, 0, "  HILLSIDE ESTATE - REPAIR REQUEST".ljust(80), curses.A_BOLD)
    current = 0
    show(screen, REQUESTS[current])
    while True:
        screen.addstr(0, 70, time.strftime("%H:%M:%S"))
        screen.addstr(14, 2, PROMPT + " ")
        key = screen.getch()
        if key == ord("q"):
            return
        if key in (ord("n"), ord("p")):
            current = (current + (1 if key == ord("n") else -1)) % len(REQUESTS)
            show(screen, REQUESTS[current])


curses.wrapper(main)
