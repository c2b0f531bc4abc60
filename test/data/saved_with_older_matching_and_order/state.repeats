ŒX™Þ§»ËùÆú°·uðAÍŒW-øØ²yWlÝaM