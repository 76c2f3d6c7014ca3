"""Builds the large labs that the other scripts share."""


def machine_names(hosts, sizes):
    return [f"m{row}_{host}" for row in range(len(sizes)) for host in range(hosts)]


def full_lab(rng, hosts, sizes, transfers, class_in, mark_for):
    """The lines of a lab in which each host starts and should end with one machine of each size.

    `mark_for` gives the word that ends a machine's line, from its name.
    """
    lines = [f"class-in {class_in}", "speed 100M"]
    lines += [f"host h{host} {sum(sizes)}G transfers {transfers}" for host in range(hosts)]
    names = iter(machine_names(hosts, sizes))
    for size in sizes:
        for host, target in enumerate(sorted(range(hosts), key=lambda _: rng.random())):
            name = next(names)
            lines.append(f"machine {name} {size}G h{host} -> h{target} {mark_for(name)}")

    return lines
