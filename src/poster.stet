// Puts the poster together, as an SVG file.
import markup
import ./chart
import ./footer { Footer }
import ./history { History }
import ./layout { Layout, banner_height, margin }
import ./lettering { Font }
import ./marks
import ./palette
import ./results_table { ResultsTable }

const title_font = Font { size: 64, weight: :bold, color: palette.paper }
const subtitle_font = Font { size: 28, color: palette.gold }

fn draw_banner(history: History, width: Int) -> Html {
  title = title_font.fitted(history.title(), width - 2 * margin).draw(history.title(), margin, 76)
  subtitle = subtitle_font.draw(history.subtitle(), margin, 140)
  """
    <rect width="{width}" height="{banner_height}" fill="{palette.banner}"/>
    <rect y="{banner_height}" width="{width}" height="8" fill="{palette.gold}"/>
    <g font-family="Georgia, 'Times New Roman', serif">{title}</g>
    {subtitle}
    """
}

pub fn as_svg(history: History) -> Text {
  layout = Layout(history)
  results = ResultsTable(history)
  right = layout.chart_right() + results.width()
  width = right + margin
  footer = Footer(history, layout.chart_bottom() + 24, right - margin)
  height = footer.bottom + margin
  layers: List<Html> = [
    draw_banner(history, width),
    chart.draw_finals_band(history, layout, right),
    chart.draw_axes(history, layout),
    marks.draw_ties(history, layout),
    chart.draw_lines(history, layout),
    marks.draw_marks(history, layout),
    results.draw(layout),
    footer.draw(),
  ]
  svg: Html = """
    <svg xmlns="http://www.w3.org/2000/svg" width="{width}" height="{height}" viewBox="0 0 {width} {height}" font-family="Helvetica, Arial, sans-serif" role="img">
    <title>{history.title()}. {history.subtitle()}</title>
    <rect width="{width}" height="{height}" fill="{palette.paper}"/>
    {layers}</svg>

    """
  svg.xml()
}
