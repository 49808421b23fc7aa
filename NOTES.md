# Notes

## Rules that must always hold
1. A truck is never credited with more liters than it loaded.
2. A truck is never in two places at once.
3. An empty tank's lack of outflow never counts as low demand.
4. A silent sensor is reported as unknown, and never as a dry tank.
5. A tank that was seen empty is always reported as dry.
6. The same water is never credited twice: a refill's shares add up to no more than the refill.
