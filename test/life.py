"""Makes up years of a photographer's life, for large.py to find again."""
import datetime
import random

# Latitude, longitude, and hours ahead of UTC.
HOMES = [(51.5074, -0.1278, 0), (52.5200, 13.4050, 1), (45.5152, -122.6784, -8)]
HOLIDAYS = [(48.86, 2.35, 1), (35.68, 139.69, 9), (-16.8, 179.99, 12), (64.15, -21.94, 0)]
DAYS_PER_HOME = 1500
FIRST_DAY = datetime.datetime(2015, 1, 1)


class Life:
    """A table's rows in no order, and the names in each of its true occasions and trips."""

    def __init__(self, seed):
        self.rng = random.Random(seed)
        self.rows, self.occasions, self.trips = [], [], []
        for number, home in enumerate(HOMES):
            self.live(home, number * DAYS_PER_HOME)
        self.rng.shuffle(self.rows)

    def live(self, home, first_day):
        rng, day = self.rng, first_day
        while day < first_day + DAYS_PER_HOME - 30:
            # An afternoon's stroll, or a party that goes on past midnight.
            hour, pace = rng.choice([(14, 2400), (10, 600), (23, 300)])
            self.add_occasion(day, hour, home, pace, rng.choice(["phone", "compact"]))
            day += rng.randint(2, 9)
            if rng.random() < 0.07:
                place, trip = rng.choice(HOLIDAYS + [h for h in HOMES if h != home]), []
                for day in range(day, day + rng.randint(1, 12)):
                    trip += self.add_occasion(day, 9, place, 120, "reflex")
                    trip += self.add_occasion(day, 15, place, 120, "reflex")
                self.trips.append(frozenset(trip))
                day += 3

    def add_occasion(self, day, hour, place, pace, camera):
        """Shoots about every `pace` seconds for up to three hours, beginning with the phone."""
        rng = self.rng
        local = FIRST_DAY + datetime.timedelta(days=day, hours=hour)
        end = local + datetime.timedelta(seconds=min(pace * rng.uniform(1, 60), 3 * 3600))
        names = [self.add_picture(local, "phone", place)]
        # A pause is at most eight times another, since a far longer one would rightly be a break.
        while (local := local + datetime.timedelta(seconds=pace * rng.uniform(0.25, 2))) < end:
            device = camera if rng.random() < 0.8 else "phone"
            for _ in range(rng.choice([1, 1, 1, 2, 6])):
                local += datetime.timedelta(seconds=1)
                names.append(self.add_picture(local, device, place))
        self.occasions.append(frozenset(names))
        return names

    def add_picture(self, local, device, place):
        name = f"{device}/{len(self.rows)}.jpg"
        if device != "phone":
            self.rows.append(f"{name},{local:%Y:%m:%d %H:%M:%S},{device},,")
            return name
        lat = place[0] + self.rng.uniform(-0.005, 0.005)
        lon = (place[1] + self.rng.uniform(-0.005, 0.005) + 180) % 360 - 180
        self.rows.append(f"{name},{local:%Y-%m-%dT%H:%M:%S}{place[2]:+03}:00,phone,{lat:.5f},{lon:.5f}")
        return name
