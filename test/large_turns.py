"""A plain model of the turns that protected places take."""


class Turns:
    def __init__(self, association):
        self.association = association

        # Only holders bind anyone. Each has a number in which bit n is set if they're bound to rank
        # before member n, directly or through others.
        self.bound_after = {}

        # For each protected (building, member), its reason and those to whom it gives way.
        self.protected = {}

    def bound_before(self, building, holder):
        """Those behind the holder who are already bound to rank before them."""
        return {other for other in self.association.behind(building, holder)
                if self.bound_after.get(other, 0) >> holder & 1}

    def protect(self, building, holder, reason):
        gives_way_to, after = self.bound_before(building, holder), 0
        for other in set(self.association.behind(building, holder)) - gives_way_to:
            after |= 1 << other | self.bound_after.get(other, 0)
        for one, own in self.bound_after.items():
            if own >> holder & 1:
                self.bound_after[one] = own | after
        self.bound_after[holder] = self.bound_after.get(holder, 0) | after
        self.protected[building, holder] = (reason, gives_way_to)

    def promise_if_possible(self, building, holder):
        """Returns whether the place can be promised beside the earlier promises."""
        if self.bound_before(building, holder):
            return False
        self.protect(building, holder, "promise")
        return True

    def protect_front(self, front, seniority):
        """`seniority` has a key for each member, which is lower for a senior."""
        turns = [(place, seniority[member], building, member)
                 for (building, member), place in self.association.places.items() if place <= front]
        for *_, building, member in sorted(turns):
            if (building, member) not in self.protected:
                self.protect(building, member, "front")
